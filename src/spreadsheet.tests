import ./names { unseen_chars }

fn line(cells: List<Text>, name_columns: [Int]) -> Text {
  var sheet = Sheet()
  sheet.add_row(cells, name_columns)
  sheet.finish()
}

// What a spreadsheet finds in the cell of a name, which is written between two others.
fn read_back(name: Str) -> Text {
  [row] = csv.rows(line(["1", name, "2"], [1]), ',') else panic("it's not one row")
  expect row.size == 3 and row[0] == "1" and row[2] == "2"
  copy row[1]
}

test "a row of plain names and figures has no quotes or apostrophes" {
  expect line(["Crash", "1", "2027-01-04", "", "0"], [0]) == "\u{feff}Crash,1,2027-01-04,,0\r\n"
}

test "a name that a spreadsheet would leave alone is as it was typed" {
  for name in [
    "Zoë", "Doors, \"east\"", "O'Neil", "'t Hooft", " Dress ", "Two\r\nlines", "a;b", "Foam, +2",
    "Truck 1", "1st truck", "1. Alarm", "May", "Mayday 1", "Marshal 2", "Bay 5 May", "A1", "Sun 2",
    "Pump 2 pm", "Маша 2", "12",
  ] {
    expect read_back(name) == name
  }
}

test "a formula, a number, a date or a time gets an apostrophe before it" {
  for name in [
    "=1+1", "+A1", "-A1", "@SUM(A1)", "＝1+1", "- dress", "007", "1E5", "1.50", "-5", "5%", "$5",
    "€5", "5 £", "TRUE", "1/2", "3-4", "2027-01-04", "12:30", "5 pm", "5:30PM", "1 A", "MAR12",
    "May 5", "5 May", "1-Jan", "Sept 3", "January 2027", "March 3, 2027", "Mon 4 Jan 9:00 am",
  ] {
    expect read_back(name) == "'{name}"
  }
}

test "a formula can't run in a spreadsheet that splits cells at another separator" {
  for separator in [",", ";", "\t", "\n"] {
    expect read_back("a{separator}=1+1") == "a{separator}'=1+1"
  }
}

const awkward: [Str] = [",", ";", "\"", "'", "\r", "\n", "\t", " ", "=", "@", "-", "1", "may", "é"]

test "no name adds a row or a cell, begins with a formula, or loses anything" (picks: List<u8>) {
  name = picks.map(pick => awkward[Int(pick) % awkward.size]).join("")
  found = read_back(name)
  expect not found.starts_with("=") and not found.starts_with("@")
  expect csv.unescape_formula(found)
    == if would_run(name) { cell_for(name, is_name: true).text } else { name }
}

// ## Formulas behind characters that a spreadsheet may drop

test "whatever unseen character is before a formula, an apostrophe goes before that" {
  for char in unseen_chars().filter(it => it is not '\t' | '\r' | '\n') {
    for formula in ["=A", "@SUM(A1)", "-A", "＋A"] {
      expect read_back("{char}{formula}") == "'{char}{formula}"
      expect read_back("a;\"{char} {formula}") == "a;\"'{char} {formula}"
    }
  }
}

test "each place where a cell may start gets one apostrophe, and a number gets none" {
  for (name, cell) in [
    (" =May 5", "' =May 5"),
    ("\t=1", "'\t'=1"),
    ("\t =A", "'\t' =A"),
    (" \t=A", "' \t'=A"),
    ("a\r\n=A", "a\r\n'=A"),
    ("a\r\n =A", "a\r\n' =A"),
    ("\"=1", "\"'=1"),
    (" =A, @B; -C", "' =A,' @B;' -C"),
    ("\u{200b}\"=A", "'\u{200b}\"=A"),
    ("Foam, -10", "Foam, -10"),
    ("a, '=1", "a, '=1"),
  ] {
    expect read_back(name) == cell
  }
}

// Whether the writer puts an apostrophe before this text, when it directly follows a separator.
fn is_marked_after_separator(text: Str) -> Bool {
  var writer = csv.Writer.for_people(',')
  writer.write_row(["a;{text}"])
  cell = copy csv.rows(writer.take_text(), ',')[0][0]
  cell.starts_with("a;'") and cell != "a;{text}"
}

test "a hidden formula is just what the writer would count as a formula in plain sight" {
  for code in 0..0x10000 {
    text = "{Char.of(code) else continue}a"
    expect is_formula(text) == is_marked_after_separator(text)
  }

  var signed: List<Text> = ["+", "-"]
  for _ in 0..5 {
    for text in signed { expect is_formula(text) == is_marked_after_separator(text) }
    signed = signed.flat_map(text => ["1", "e", "-", ",", " ", "(", "$"].map(it => "{text}{it}"))
  }
}

const droppable: [Str] = [" ", "\u{a0}", "\u{200b}", "\u{0}", "\u{2800}", "\t", "\r", "\n"]
const others: [Str] = [",", ";", "\"", "'", "=", "@", "-a", "+a", "＝", "a", "1"]

// Whether a spreadsheet would run part of the cell, if it split it at any separator, and dropped
// quotes and whatever can't be seen from the start of each part.
fn would_run(cell: Str) -> Bool {
  unicode.split_where(cell, char => char is ',' | ';' | '\t' | '\r' | '\n').any(part => {
    first = part.chars.list().first_where(char => char != '"' and not droppable.has("{char}"))
    first is some('=' | '@' | '-' | '+' | '＝')
  })
}

test "no name runs in a spreadsheet that drops characters, and no other changes" (picks: List<u8>) {
  pieces = droppable + others
  name = "{picks.map(pick => pieces[Int(pick) % pieces.size]).join("")}z"
  found = read_back(name)
  expect not would_run(found) and found.replace("'", "") == name.replace("'", "")

  if not would_run(name) {
    var writer = csv.Writer.for_people(',', [:words])
    writer.write_row([name])
    expect csv.rows(writer.take_text(), ',') == [[found]]
  }
}
