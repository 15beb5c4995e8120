// Which names may be given, and which count as the same, whether they're of people, plans, steps
// or positions.
import calls
import unicode
import ../share/direction { is_right_to_left, sets_direction }

// Whether it's spacing, a control character or invisible.
pub fn is_unseen(char: Char) -> Bool {
  char.is_space() or unicode.is_default_ignorable(char) or is_blank(char)
}

// Whether it may be drawn as a gap in one font, and as nothing in another.
table is_blank(char: Char) -> Bool {
  '\u{200a}'                 => true  // the hair space
  '\u{2028}' or '\u{2029}'   => true  // the separators of lines and paragraphs
  '\u{2800}'                 => true  // the Braille blank
  '\u{115f}' or '\u{1160}' or '\u{3164}' or '\u{ffa0}' => true  // Hangul's fillers
  '\u{fff9}'..='\u{fffc}'    => true  // the marks of an annotation or an object
  '\u{13430}'..='\u{13442}'  => true  // the layout of hieroglyphs, and their blanks
  '\u{16fe4}' or '\u{1d159}' => true  // Khitan's filler, and music's null notehead
  else                       => unicode.category(char) is :control | :unassigned
}

// Whether it can be given as a new name. This isn't a `where`, since a saved name may not pass.
pub fn may_be_given(name: Str) -> Bool {
  not name.chars.any(sets_direction) and not name.chars.all(is_unseen)
}

// Refuses a new name that can't be given. `field` is where its form shows why.
pub fn check_new(name: Str, field: Str? = none) {
  claim succeeds == may_be_given(name)

  if may_be_given(name) { return }
  why = if name.chars.any(sets_direction) {
    "A name can't have invisible characters that set the direction of text, since they can make it look like another. Type it afresh, without pasting."
  } else {
    "A name needs something that can be seen."
  }

  fail calls.invalid(why, field: field)
}

// ## Which names are the same

// Whether they differ only in capitals, spacing or invisible characters. A blank may or may not
// look like a space, so if either has one, it makes no difference where the spaces fall.
pub fn is_same_name(a: Str, b: Str) -> Bool {
  if may_be_reordered(a) or may_be_reordered(b) { return sorted_letters(a) == sorted_letters(b) }
  if has_blank(a) or has_blank(b) { letters(a) == letters(b) } else { key(a) == key(b) }
}

// Whether `name` is the same as no more names than `was` is, so that its owner may have it even if
// it's shared. Adding or dropping a blank isn't, since that could be a step to someone else's name.
pub fn is_respelling(was: Str, name: Str) -> Bool {
  was == name or (not has_blank(was) and not has_blank(name) and key(was) == key(name))
}

fn has_blank(name: Str) -> Bool { name.chars.any(is_blank) }

// Whether something unseen may change the order in which its letters are drawn. A blank can among
// right-to-left letters, and a saved name may have a character that sets that direction.
fn may_be_reordered(name: Str) -> Bool {
  (shown, _) = unicode.split_suffix_where(name, is_unseen)
  (has_blank(shown) and shown.chars.any(is_right_to_left))
    or shown.chars.any(
      char => char is '\u{61c}' | '\u{200f}' | '\u{202b}' | '\u{202e}' | '\u{2067}'
    )
}

// What a name is sorted by. It has no capitals or invisible characters, and single spaces.
pub fn key(name: Str) -> Text {
  visible = without(name, unicode.is_default_ignorable)
  unicode.name_key(unicode.words(visible).join(" "))
}

// Names that are the same have the same letters, so this is a quick way to rule most out.
pub fn sorted_letters(name: Str) -> List<Char> { letters(name).chars.list().sorted() }

fn letters(name: Str) -> Text { unicode.name_key(without(name, is_unseen)) }

fn without(name: Str, is_dropped: fn(Char) -> Bool) -> Text {
  var kept = ""
  for char in name.chars {
    if not is_dropped(char) { kept.push_char(char) }
  }

  kept
}
