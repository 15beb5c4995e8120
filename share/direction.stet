// Keeps a name from changing the order of the text around it. The server and the page both use
// this.

// Whether it's in one of the ranges that Unicode keeps for scripts that run from right to left.
pub fn is_right_to_left(char: Char) -> Bool {
  char is '\u{590}'..='\u{8ff}' | '\u{fb1d}'..='\u{fdff}' | '\u{fe70}'..='\u{fefe}'
    | '\u{10800}'..='\u{10fff}' | '\u{1e800}'..='\u{1efff}'
}

// These are Unicode's Bidi_Control characters.
pub fn sets_direction(char: Char) -> Bool {
  char is '\u{61c}' | '\u{200e}' | '\u{200f}' | '\u{202a}'..='\u{202e}' | '\u{2066}'..='\u{2069}'
}

// Of those, these set it from right to left.
pub fn sets_right_to_left(char: Char) -> Bool {
  char is '\u{61c}' | '\u{200f}' | '\u{202b}' | '\u{202e}' | '\u{2067}'
}

// A name as it's drawn beside other text. Unlike a <bdi>, this also works in a title, an option or
// a message, and what's in the name can't end it early.
pub fn isolated(name: Str) -> Text {
  if not name.chars.any(char => is_right_to_left(char) or sets_direction(char)) { return name }

  var inside = ""
  for char in name.chars {
    match char {
      '\u{2066}'..='\u{2069}' => {}  // These begin and end an isolated run.
      '\u{0}'..='\u{1f}' | '\u{85}' | '\u{2029}' => inside.push(' ')  // These may end a paragraph.
      else => inside.push_char(char)
    }
  }

  "\u{2068}{inside}\u{2069}"
}

pub fn quoted(name: Str) -> Text { "“{isolated(name)}”" }

expect quoted("Zoë") == "“Zoë”"
expect isolated("\u{2069}bo\u{2029}\u{202e}") == "\u{2068}bo \u{202e}\u{2069}"
