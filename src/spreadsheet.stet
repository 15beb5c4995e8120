// Writes rows as a CSV file that a spreadsheet opens with its names as they were typed.
import csv { ColumnFormat }
import unicode

// Without this at its start, Excel gets accents wrong.
pub const byte_order_mark = "\u{feff}"

// One row, with its line ending. The cells in `name_columns` have what people typed.
pub fn line(cells: [Text], name_columns: [Int]) -> Text {
  formats: List<ColumnFormat> = List.filled_by(cells.size, column => {
    if name_columns.has(column) { format_of(cells[column]) } else { :general }
  })

  var writer = csv.Writer.for_people(',', formats)
  writer.write_row(cells)
  writer.take_text()
}

// The writer puts an apostrophe before a formula. As `:words` it does so before 007 too, but not
// before May 5, and as `:codes` before anything with a digit, which would spoil Truck 1.
fn format_of(name: Str) -> ColumnFormat {
  if is_worded_figure(name) { :codes } else { :words }
}

const months: [Str] = [
  "january", "february", "march", "april", "may", "june", "july", "august", "september", "october",
  "november", "december",
]

const weekdays: [Str] = [
  "monday", "tuesday", "wednesday", "thursday", "friday", "saturday", "sunday",
]

// Whether a name with digits reads as a date, a time or an amount, as MAR12, 5 pm and €5 do.
fn is_worded_figure(name: Str) -> Bool {
  if not name.bytes.any(byte => byte.is_digit()) { return false }

  lower = unicode.lower(unicode.trim(name))
  words = unicode
    .split_where(lower, char => not unicode.is_letter(char))
    .filter(word => not word.is_empty())
  if words.is_empty() {
    return name.chars.any(char => unicode.category(char) is :currency_symbol)
  }

  if words is ["am" | "pm" | "a" | "p"] {
    return lower[0].is_digit() and ["am", "pm", " a", " p"].any(suffix => lower.ends_with(suffix))
  }

  words.any(word => is_one_of(months, word))
    and words.all(
      word => is_one_of(months, word) or is_one_of(weekdays, word) or word is "am" | "pm"
    )
}

// A month or a weekday may be cut to as few as three letters.
fn is_one_of(names: [Str], word: Str) -> Bool {
  word.size >= 3 and names.any(name => name.starts_with(word))
}
