// Writes rows as a CSV file that a spreadsheet opens with its names as they were typed.
import csv { ColumnFormat }
import system
import unicode
import ./names { is_unseen }

// Without this at its start, Excel gets accents wrong.
const byte_order_mark = "\u{feff}"

// `rows` are those that have been added, and `written` are what the writer was given for them. They
// take no memory.
pub type Sheet {
  writer: csv.Writer,
  pub readonly rows: ProofOnly<[List<Text>]>,
  written: ProofOnly<[List<Text>]>,
}
  claim @writer.is_for_spreadsheet() and @writer.separator_byte() == ','
  claim csv.has_valid_row_sizes(@written)
  claim csv.is_written_table(@writer.pending_text(), @written, ',', true)
  claim are_guarded_rows(@written, @rows)

pub fn Sheet.new() -> Sheet {
  claim result.rows.is_empty()

  Sheet { writer: csv.Writer.for_people(','), rows: proof_only([]), written: proof_only([]) }
}

// The cells in `name_columns` have what people typed.
pub fn Sheet.add_row(edit self, cells: List<Text>, name_columns: [Int]) {
  proved require not cells.is_empty()
  claim identical(@rows, old @rows + [cells])

  var row = List<Text>(), formats = List<ColumnFormat>()
  for column, value in cells {
    Cell { text, format } = take cell_for(value, is_name: name_columns.has(column))
    row.push(text)
    formats.push(format)
  }

  spec (before, earlier) = (@writer.pending_text(), @written)
  write(edit @writer, row, formats)
  @rows = proof_only(@rows + [cells])
  @written = proof_only(earlier + [row])
  prove identical(@written[..earlier.size], earlier)
  proof csv.written_table_grows(@writer.pending_text(), before, @written, earlier.size, @writer)
}

fn write(edit writer: csv.Writer, cells: [Text], formats: [ColumnFormat]) {
  proved require not cells.is_empty() and writer.is_for_spreadsheet()
  claim writer.is_for_spreadsheet() and writer.separator_byte() == (old writer).separator_byte()
  claim csv.appends_row(writer.pending_text(), (old writer).pending_text(), cells, writer)

  // This is the only call that takes a format for each cell.
  writer.write_row_with_nulls(cells, [], formats)
}

pub fn Sheet.finish(take self) -> Text {
  claim reads_as(result, old @rows)

  Sheet { writer, written, .. } = take self
  var taken = writer
  text = taken.take_text()
  proof csv.written_table_reads_back(text, written, ',', true)
  "{byte_order_mark}{text}"
}

// ## Who adds which apostrophe
// `cell_for` decides this, and the CSV library's writer does most of the adding.
// - The writer always puts one before a formula that's in plain sight, wherever a spreadsheet may
//   start a cell. It also adds a second to one that was typed and looks like its own, as in '007.
// - As `:words`, it puts one before a name that would become a number, such as 007 or 3-4.
// - As `:codes`, it puts one before a name with any digit. That's right for May 5, but would spoil
//   Truck 1, so only some names ask for it.
// - It can't see a formula behind spacing or invisible characters, which a spreadsheet may drop. So
//   we add those apostrophes first, and call them guards.

// What the writer is given for a value.
data Cell { text: Text, format: ColumnFormat }

fn cell_for(value: Str, is_name: Bool) -> Cell {
  claim is_guarded(result.text, value)

  if not is_name { return Cell { text: value, format: :general } }
  guards = hidden_formulas(value)

  // The writer would double a guard at the start of a name that it can mark, so that's left to it.
  if guards.first() == 0 and is_marked(value, :codes) {
    return Cell { text: guarded(value, guards[1..]), format: :codes }
  }

  Cell {
    text: guarded(value, guards),
    format: if is_worded_figure(value) { :codes } else { :words },
  }
}

// Whether the writer puts an apostrophe before this text.
fn is_marked(text: Str, format: ColumnFormat) -> Bool {
  // A column that isn't listed is :general, which saves making a list.
  var writer = csv.Writer.for_people(',', if format is :general { [] } else { [format] })
  writer.write_cell(text)
  line = writer.take_text()
  line.starts_with("'") or line.starts_with("\"'")
}

// The name with an apostrophe before each of those bytes.
fn guarded(name: Str, places: [Int]) -> Text {
  proved require every at in places { is_guard_place(name, at) }
  claim is_guarded(result, name)

  if places.is_empty() { return name }

  var bytes = List<u8>()
  for at, byte in name.bytes {
    if places.has(at) { bytes.push('\'') }
    bytes.push(byte)
  }

  prove bytes == with_apostrophes(name, places)
  bytes.utf8() else panic("a guard goes between characters")
}

// ## Hidden formulas

// The bytes at which a spreadsheet may start a cell, and find a formula once it has dropped what
// can't be seen. It may start one after any separator, and after any quotes that follow that.
fn hidden_formulas(name: Str) -> List<Int> {
  claim every at in result { is_guard_place(name, at) }

  var places = List<Int>(), may_start = true
  for at, byte in name.bytes {
    invariant if may_start and at > 0 { name[at - 1] is ',' | ';' | '\t' | '\r' | '\n' | '"' }

    is_inside_line_break = byte == '\n' and at > 0 and name[at - 1] == '\r'
    if may_start
        and not is_inside_line_break
        and hides_formula(name.slice(at, name.size) else never) {
      places.push(at)
    }

    may_start = byte is ',' | ';' | '\t' | '\r' | '\n' or (may_start and byte == '"')
  }

  places
}

// Whether it begins with something unseen, and is a formula without that and any quotes.
fn hides_formula(text: Str) -> Bool {
  claim if result { is_hidden_formula(text) }

  if text.starts_with("\"") { return false }

  var size = 0
  for char in text.chars {
    invariant size + _rest.size == text.size and _rest == text[size..]
    invariant is_droppable(text[..size])

    if not is_unseen(char) and char != '"' { break }
    proof utf8_chars_join(text[..size], text[size..size + char.utf8_size()])
    size += char.utf8_size()
  }

  size > 0 and is_formula(text.slice(size, text.size) else never)
}

// A + or a - may also begin a plain number or a phone number, which the writer leaves alone.
fn is_formula(text: Str) -> Bool {
  claim if result { begins_with_sign(text) }

  if text.starts_with("+") or text.starts_with("-") { return is_marked(text, :general) }
  ["=", "@", "＝", "＠", "＋", "－"].any(sign => text.starts_with(sign))
}

// ## Dates, times and amounts

const months: [Str] = [
  "january", "february", "march", "april", "may", "june", "july", "august", "september", "october",
  "november", "december",
]

const weekdays: [Str] = [
  "monday", "tuesday", "wednesday", "thursday", "friday", "saturday", "sunday",
]

// Whether a name with digits reads as a date, a time or an amount, as MAR12, 5 pm and €5 do.
fn is_worded_figure(name: Str) -> Bool {
  if not name.bytes.any(byte => byte.is_digit()) { return false }

  lower = unicode.lower(unicode.trim(name))
  words = unicode
    .split_where(lower, char => not unicode.is_letter(char))
    .filter(word => not word.is_empty())
  if words.is_empty() {
    return name.chars.any(char => unicode.category(char) is :currency_symbol)
  }

  if words is ["am" | "pm" | "a" | "p"] {
    return lower[0].is_digit() and ["am", "pm", " a", " p"].any(suffix => lower.ends_with(suffix))
  }

  words.any(word => is_one_of(months, word))
    and words.all(
      word => is_one_of(months, word) or is_one_of(weekdays, word) or word is "am" | "pm"
    )
}

// A month or a weekday may be cut to as few as three letters.
fn is_one_of(listed: [Str], word: Str) -> Bool {
  word.size >= 3 and listed.any(name => name.starts_with(word))
}

// ## What the file has to say

spec data Table { rows: [List<Text>] }

// It has these rows, and each cell reads back as its value, apart from guards.
pub spec fn reads_as(file: [u8], rows: [List<Text>]) -> Bool {
  opaque

  any written: Table {
    has_rows(file, written.rows) and are_guarded_rows(written.rows, rows)
  }
}

// A CSV reader finds just these rows in it, each with just these cells, once the library has taken
// the writer's apostrophes off. No cell begins with a formula, even if they're split at a semicolon
// or a tab.
spec fn has_rows(file: [u8], rows: [List<Text>]) -> Bool {
  if not file.starts_with(byte_order_mark) { return false }
  text = file[byte_order_mark.size..]
  found = csv.table_of(text, ',')
  csv.is_table(text, ',', system.no_limit)
    and csv.is_formula_free(text)
    and found.size == rows.size
    and every i, row in rows {
      found[i].size == row.size
        and every j, cell in row { csv.reads_back_as(found[i][j], cell, true) }
    }
}

spec fn are_guarded_rows(written: [List<Text>], rows: [List<Text>]) -> Bool {
  written.size == rows.size and every i, row in rows {
    written[i].size == row.size and every j, value in row { is_guarded(written[i][j], value) }
  }
}

// It's the value, with nothing added but apostrophes before hidden formulas.
spec fn is_guarded(text: [u8], value: [u8]) -> Bool {
  text == value or any places: List<Int> {
    text == with_apostrophes(value, places) and every at in places { is_guard_place(value, at) }
  }
}

// The value with an apostrophe before each of those bytes.
spec fn with_apostrophes(value: [u8], places: [Int]) -> [u8] {
  range_list(0, value.size)
    .flat_map(at => if places.has(at) { ['\'', value[at]] } else { [value[at]] })
}

// A cell may start at that byte, and what follows is a hidden formula.
spec fn is_guard_place(value: [u8], at: Int) -> Bool {
  0 <= at < value.size
    and (at == 0 or value[at - 1] is ',' | ';' | '\t' | '\r' | '\n' | '"')
    and is_hidden_formula(value[at..])
}

// It's one or more unseen characters or quotes, and then a sign that may begin a formula.
spec fn is_hidden_formula(text: [u8]) -> Bool {
  any size in 1..text.size {
    is_droppable(text[..size]) and begins_with_sign(text[size..])
  }
}

spec fn is_droppable(text: [u8]) -> Bool {
  is_utf8(text) and every code in utf8_chars(text) {
    Char.of(code) is some(char) and (is_unseen(char) or char == '"')
  }
}

spec fn begins_with_sign(text: [u8]) -> Bool {
  ["=", "@", "+", "-", "＝", "＠", "＋", "－"].any(sign => text.starts_with(sign))
}
