// Writes rows as a CSV file that a spreadsheet opens with its names as they were typed.
import csv { ColumnFormat }
import system
import unicode
import ./names { is_unseen }

// Without this at its start, Excel gets accents wrong.
const byte_order_mark = "\u{feff}"

// `rows` are those that have been added, and `written` are what the writer was given for them. They
// take no memory.
pub type Sheet {
  writer: csv.Writer,
  pub readonly rows: ProofOnly<[List<Text>]>,
  written: ProofOnly<[List<Text>]>,
}
  claim @writer.is_for_spreadsheet() and @writer.separator_byte() == ','
  claim csv.has_valid_row_sizes(@written)
  claim csv.is_written_table(@writer.pending_text(), @written, ',', true)
  claim are_same_rows(@written, @rows)

pub fn Sheet.new() -> Sheet {
  claim result.rows.is_empty()

  Sheet { writer: csv.Writer.for_people(','), rows: proof_only([]), written: proof_only([]) }
}

// The cells in `name_columns` have what people typed.
pub fn Sheet.add_row(edit self, cells: List<Text>, name_columns: [Int]) {
  proved require not cells.is_empty()
  claim identical(@rows, old @rows + [cells])

  formats: List<ColumnFormat> = List.filled_by(cells.size, column => {
    if name_columns.has(column) { format_of(cells[column]) } else { :general }
  })

  row: List<Text> = List.filled_by(cells.size, column => {
    if name_columns.has(column) { guarded(cells[column]) } else { copy cells[column] }
  })

  spec (before, earlier) = (@writer.pending_text(), @written)
  write(edit @writer, row, formats)
  @rows = proof_only(@rows + [cells])
  @written = proof_only(earlier + [row])
  prove identical(@written[..earlier.size], earlier)
  proof csv.written_table_grows(@writer.pending_text(), before, @written, earlier.size, @writer)
}

fn write(edit writer: csv.Writer, cells: [Text], formats: [ColumnFormat]) {
  proved require not cells.is_empty() and writer.is_for_spreadsheet()
  claim writer.is_for_spreadsheet() and writer.separator_byte() == (old writer).separator_byte()
  claim csv.appends_row(writer.pending_text(), (old writer).pending_text(), cells, writer)

  // This is the only call that takes a format for each cell.
  writer.write_row_with_nulls(cells, [], formats)
}

pub fn Sheet.finish(take self) -> Text {
  claim reads_as(result, old @rows)

  Sheet { writer, written, .. } = take self
  var taken = writer
  text = taken.take_text()
  proof csv.written_table_reads_back(text, written, ',', true)
  "{byte_order_mark}{text}"
}

spec data Table { rows: [List<Text>] }

// It has these rows, apart from apostrophes.
pub spec fn reads_as(file: [u8], rows: [List<Text>]) -> Bool {
  opaque

  any written: Table {
    has_rows(file, written.rows) and are_same_rows(written.rows, rows)
  }
}

// A CSV reader finds just these rows in it, each with just these cells, apart from the apostrophes
// that were added. No cell begins with a formula, even if they're split at a semicolon or a tab.
spec fn has_rows(file: [u8], rows: [List<Text>]) -> Bool {
  if not file.starts_with(byte_order_mark) { return false }
  text = file[byte_order_mark.size..]
  found = csv.table_of(text, ',')
  csv.is_table(text, ',', system.no_limit)
    and csv.is_formula_free(text)
    and found.size == rows.size
    and every i, row in rows {
      found[i].size == row.size
        and every j, cell in row { csv.reads_back_as(found[i][j], cell, true) }
    }
}

spec fn are_same_rows(a: [List<Text>], b: [List<Text>]) -> Bool {
  a.size == b.size and every i, row in b {
    a[i].size == row.size and every j, cell in row { has_same_text(a[i][j], cell) }
  }
}

// They differ only in apostrophes.
spec fn has_same_text(a: [u8], b: [u8]) -> Bool {
  a.filter(byte => byte != '\'') == b.filter(byte => byte != '\'')
}

// ## Which names get an apostrophe

// The writer puts an apostrophe before a formula. As `:words` it does so before 007 too, but not
// before May 5, and as `:codes` before anything with a digit, which would spoil Truck 1.
fn format_of(name: Str) -> ColumnFormat {
  if is_worded_figure(name) or hides_formula(name) { :codes } else { :words }
}

// The writer only sees a formula at the very start of a cell, but a spreadsheet may drop whatever
// can't be seen from there. This adds the apostrophes that the writer wouldn't.
fn guarded(name: Str) -> Text {
  claim has_same_text(result, name)

  // A spreadsheet may start a cell after any separator, and after any quotes that follow it.
  var cell = "", may_start = true
  for (at, char) in unicode.char_indices(name) {
    if may_start and name.slice(at, name.size) is some(rest) and needs_mark(cell, rest) {
      cell.push('\'')
    }

    cell.push_char(char)
    may_start = char is ',' | ';' | '\t' | '\r' | '\n' or (may_start and char == '"')
  }

  cell
}

// Whether to put an apostrophe between two parts of a name, where a cell may start.
fn needs_mark(before: Str, rest: Str) -> Bool {
  if not hides_formula(rest) or (before.ends_with("\r") and rest.starts_with("\n")) { return false }

  // As `:codes`, the writer puts one before these itself, and would double ours.
  is_marked =
    rest.bytes.first() is some('\t' | '\r' | '\n') or rest.bytes.any(byte => byte.is_digit())
  not (before.is_empty() and is_marked)
}

// Whether it begins with something unseen, and is a formula without that and any quotes.
fn hides_formula(text: Str) -> Bool {
  (hidden, rest) = unicode.split_prefix_where(text, char => is_unseen(char) or char == '"')
  if hidden.is_empty() or hidden.starts_with("\"") { return false }

  // The library takes the apostrophe off just what it counts as a formula, which -5 isn't.
  not csv.unescape_formula(",'{rest}").starts_with(",'")
}

const months: [Str] = [
  "january", "february", "march", "april", "may", "june", "july", "august", "september", "october",
  "november", "december",
]

const weekdays: [Str] = [
  "monday", "tuesday", "wednesday", "thursday", "friday", "saturday", "sunday",
]

// Whether a name with digits reads as a date, a time or an amount, as MAR12, 5 pm and €5 do.
fn is_worded_figure(name: Str) -> Bool {
  if not name.bytes.any(byte => byte.is_digit()) { return false }

  lower = unicode.lower(unicode.trim(name))
  words = unicode
    .split_where(lower, char => not unicode.is_letter(char))
    .filter(word => not word.is_empty())
  if words.is_empty() {
    return name.chars.any(char => unicode.category(char) is :currency_symbol)
  }

  if words is ["am" | "pm" | "a" | "p"] {
    return lower[0].is_digit() and ["am", "pm", " a", " p"].any(suffix => lower.ends_with(suffix))
  }

  words.any(word => is_one_of(months, word))
    and words.all(
      word => is_one_of(months, word) or is_one_of(weekdays, word) or word is "am" | "pm"
    )
}

// A month or a weekday may be cut to as few as three letters.
fn is_one_of(listed: [Str], word: Str) -> Bool {
  word.size >= 3 and listed.any(name => name.starts_with(word))
}
