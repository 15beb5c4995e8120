// Names that are written from right to left. The server and the page both use this.

// Whether it's in one of the ranges that Unicode keeps for such scripts.
pub fn is_right_to_left(char: Char) -> Bool {
  char is '\u{590}'..='\u{8ff}' | '\u{fb1d}'..='\u{fdff}' | '\u{fe70}'..='\u{fefe}' | '\u{10800}'..='\u{10fff}' | '\u{1e800}'..='\u{1efff}'
}
