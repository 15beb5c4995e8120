// Which names may be given, and which count as the same, whether they're of people, plans, steps
// or positions.
import unicode

// Whether it's spacing, a control character or invisible.
pub fn is_unseen(char: Char) -> Bool {
  char.is_space() or unicode.is_default_ignorable(char) or is_blank(char)
}

// Whether it may be drawn as a gap in one font, and as nothing in another.
table is_blank(char: Char) -> Bool {
  '\u{200a}'                 => true  // the hair space
  '\u{2028}' or '\u{2029}'   => true  // the separators of lines and paragraphs
  '\u{2800}'                 => true  // the Braille blank
  '\u{115f}' or '\u{1160}' or '\u{3164}' or '\u{ffa0}' => true  // Hangul's fillers
  '\u{fff9}'..='\u{fffc}'    => true  // the marks of an annotation or an object
  '\u{13430}'..='\u{13442}'  => true  // the layout of hieroglyphs, and their blanks
  '\u{16fe4}' or '\u{1d159}' => true  // Khitan's filler, and music's null notehead
  else                       => unicode.category(char) is :control | :unassigned
}

// These are Unicode's Bidi_Control characters.
fn sets_direction(char: Char) -> Bool {
  char is '\u{61c}' | '\u{200e}' | '\u{200f}' | '\u{202a}'..='\u{202e}' | '\u{2066}'..='\u{2069}'
}

// Whether it can be given as a new name. This isn't a `where`, since a saved name may not pass.
pub fn may_be_given(name: Str) -> Bool {
  not name.chars.any(sets_direction) and not name.chars.all(is_unseen)
}

// Names have the same key if they differ only in capitals, spacing or invisible characters.
pub fn key(name: Str) -> Text {
  var visible = ""
  for char in name.chars {
    if not unicode.is_default_ignorable(char) { visible.push_char(char) }
  }

  unicode.name_key(unicode.words(visible).join(" "))
}

pub fn is_same_name(a: Str, b: Str) -> Bool { key(a) == key(b) }
