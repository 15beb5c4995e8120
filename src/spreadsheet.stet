// Writes rows as a CSV file that a spreadsheet opens with its names as they were typed.
import csv { ColumnFormat }
import system
import unicode

// Without this at its start, Excel gets accents wrong.
const byte_order_mark = "\u{feff}"

// `rows` are those that have been written. They take no memory.
pub type Sheet { writer: csv.Writer, pub readonly rows: ProofOnly<[List<Text>]> }
  claim @writer.is_for_spreadsheet() and @writer.separator_byte() == ','
  claim csv.has_valid_row_sizes(@rows)
  claim csv.is_written_table(@writer.pending_text(), @rows, ',', true)

pub fn Sheet.new() -> Sheet {
  claim result.rows.is_empty()

  Sheet { writer: csv.Writer.for_people(','), rows: proof_only([]) }
}

// The cells in `name_columns` have what people typed.
pub fn Sheet.add_row(edit self, cells: List<Text>, name_columns: [Int]) {
  proved require not cells.is_empty()
  claim identical(@rows, old @rows + [cells])

  formats: List<ColumnFormat> = List.filled_by(cells.size, column => {
    if name_columns.has(column) { format_of(cells[column]) } else { :general }
  })

  spec (before, earlier) = (@writer.pending_text(), @rows)
  write(edit @writer, cells, formats)
  @rows = proof_only(earlier + [cells])
  prove identical(@rows[..earlier.size], earlier)
  proof csv.written_table_grows(@writer.pending_text(), before, @rows, earlier.size, @writer)
}

fn write(edit writer: csv.Writer, cells: [Text], formats: [ColumnFormat]) {
  proved require not cells.is_empty() and writer.is_for_spreadsheet()
  claim writer.is_for_spreadsheet() and writer.separator_byte() == (old writer).separator_byte()
  claim csv.appends_row(writer.pending_text(), (old writer).pending_text(), cells, writer)

  // This is the only call that takes a format for each cell.
  writer.write_row_with_nulls(cells, [], formats)
}

pub fn Sheet.finish(take self) -> Text {
  claim reads_as(result, old @rows)

  Sheet { writer, rows } = take self
  var taken = writer
  text = taken.take_text()
  proof csv.written_table_reads_back(text, rows, ',', true)
  "{byte_order_mark}{text}"
}

// A CSV reader finds just these rows in it, each with just these cells, apart from the apostrophes
// that were added. No cell begins with a formula, even if they're split at a semicolon or a tab.
pub spec fn reads_as(file: [u8], rows: [List<Text>]) -> Bool {
  opaque

  if not file.starts_with(byte_order_mark) { return false }
  text = file[byte_order_mark.size..]
  found = csv.table_of(text, ',')
  csv.is_table(text, ',', system.no_limit)
    and csv.is_formula_free(text)
    and found.size == rows.size
    and every i, row in rows {
      found[i].size == row.size
        and every j, cell in row { csv.reads_back_as(found[i][j], cell, true) }
    }
}

// ## Which names get an apostrophe

// The writer puts an apostrophe before a formula. As `:words` it does so before 007 too, but not
// before May 5, and as `:codes` before anything with a digit, which would spoil Truck 1.
fn format_of(name: Str) -> ColumnFormat {
  if is_worded_figure(name) { :codes } else { :words }
}

const months: [Str] = [
  "january", "february", "march", "april", "may", "june", "july", "august", "september", "october",
  "november", "december",
]

const weekdays: [Str] = [
  "monday", "tuesday", "wednesday", "thursday", "friday", "saturday", "sunday",
]

// Whether a name with digits reads as a date, a time or an amount, as MAR12, 5 pm and €5 do.
fn is_worded_figure(name: Str) -> Bool {
  if not name.bytes.any(byte => byte.is_digit()) { return false }

  lower = unicode.lower(unicode.trim(name))
  words = unicode
    .split_where(lower, char => not unicode.is_letter(char))
    .filter(word => not word.is_empty())
  if words.is_empty() {
    return name.chars.any(char => unicode.category(char) is :currency_symbol)
  }

  if words is ["am" | "pm" | "a" | "p"] {
    return lower[0].is_digit() and ["am", "pm", " a", " p"].any(suffix => lower.ends_with(suffix))
  }

  words.any(word => is_one_of(months, word))
    and words.all(
      word => is_one_of(months, word) or is_one_of(weekdays, word) or word is "am" | "pm"
    )
}

// A month or a weekday may be cut to as few as three letters.
fn is_one_of(names: [Str], word: Str) -> Bool {
  word.size >= 3 and names.any(name => name.starts_with(word))
}
