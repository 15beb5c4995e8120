// Which names may be given, and which count as the same, whether they're of people, plans, steps
// or positions.
import calls
import unicode
import ../share/direction { is_right_to_left, sets_direction, sets_right_to_left }

// What a name is given to. `field` is where its form shows a refusal, and `if_taken` is none if
// several may share a name. With `is_pooled`, a name counts as saved if any of the others has it.
pub table Named | field: Str? | if_taken: Str?                        | is_pooled: Bool {
  person        | none        | "Someone else already has that name." | false
  invitee       | "name"      | none                                  | false
  plan          | "name"      | "Another plan already has that name." | false
  step          | "name"      | "Another step already has that name." | true
  position      | "position"  | none                                  | true
}

// Refuses a name that can't be given, or that's taken. `own` is the name that it would replace, and
// `others` are the names of the rest of its kind.
pub fn check(named: Named, name: Str, own: Str?, others: [Text] = []) {
  spec is_allowed = may_be_given(name) or own == name or (named.is_pooled and others.has(name))
  spec is_own = own is some(had) and is_respelling(had, name)
  spec is_taken = named.if_taken is not none and any other in others { is_same_name(other, name) }
  claim succeeds == (is_allowed and (is_own or not is_taken))

  // An earlier release saved names that would now be refused, and those can stay.
  is_saved = own == name or (named.is_pooled and others.has(name))
  if not is_saved and not may_be_given(name) {
    fail calls.invalid(why_refused(name), field: named.field)
  }

  // A name may have been saved twice, so each of its owners can keep or respell it.
  if own is some(was) and is_respelling(was, name) { return }
  if named.if_taken is some(refusal) and others.any(other => is_same_name(other, name)) {
    fail calls.invalid(refusal, field: named.field)
  }
}

// ## Which names may be given

// Whether it's spacing, a control character or invisible.
pub fn is_unseen(char: Char) -> Bool {
  char.is_space() or unicode.is_default_ignorable(char) or is_filler(char)
}

// A filler may be drawn as a gap in one font, and as nothing in another.
table is_filler(char: Char) -> Bool {
  '\u{200a}'                 => true  // the hair space
  '\u{2028}' or '\u{2029}'   => true  // the separators of lines and paragraphs
  '\u{2800}'                 => true  // the Braille blank
  '\u{115f}' or '\u{1160}' or '\u{3164}' or '\u{ffa0}' => true  // Hangul's fillers
  '\u{fff9}'..='\u{fffc}'    => true  // the marks of an annotation or an object
  '\u{13430}'..='\u{13442}'  => true  // the layout of hieroglyphs, and their blanks
  '\u{16fe4}' or '\u{1d159}' => true  // Khitan's filler, and music's null notehead
  else                       => unicode.category(char) is :control | :unassigned
}

// Whether it can be given as a new name. This isn't a `where`, since a saved name may not pass.
pub fn may_be_given(name: Str) -> Bool {
  not name.chars.any(sets_direction) and not name.chars.all(is_unseen)
}

fn why_refused(name: Str) -> Str {
  if name.chars.any(sets_direction) {
    "A name can't have invisible characters that set the direction of text, since they can make it look like another. Type it afresh, without pasting."
  } else {
    "A name needs something that can be seen."
  }
}

// ## Which names are the same

// Whether they differ only in capitals, spacing or invisible characters. A filler may or may not
// look like a space, so if either has one, it makes no difference where the spaces fall.
pub fn is_same_name(a: Str, b: Str) -> Bool {
  if may_be_reordered(a) or may_be_reordered(b) { return sorted_letters(a) == sorted_letters(b) }
  if has_filler(a) or has_filler(b) { letters(a) == letters(b) } else { key(a) == key(b) }
}

// Whether `name` is the same as no more names than `was` is, so that its owner may have it even if
// it's shared. Adding or dropping a filler isn't, since that could be a step to someone else's
// name.
pub fn is_respelling(was: Str, name: Str) -> Bool {
  was == name or (not has_filler(was) and not has_filler(name) and key(was) == key(name))
}

// For each name, whether another in the list is the same.
pub fn are_shared(listed: [Text]) -> List<Bool> {
  // Names that are the same have the same letters, so comparing those first only saves time.
  sorted = listed.map(name => sorted_letters(name))
  List.filled_by(listed.size, i => any other in 0..listed.size {
    other != i and sorted[other] == sorted[i] and is_same_name(listed[other], listed[i])
  })
}

fn has_filler(name: Str) -> Bool { name.chars.any(is_filler) }

// Whether something unseen may change the order in which its letters are drawn. A filler can among
// right-to-left letters, and a saved name may have a character that sets that direction.
fn may_be_reordered(name: Str) -> Bool {
  (shown, _) = unicode.split_suffix_where(name, is_unseen)
  (has_filler(shown) and shown.chars.any(is_right_to_left)) or shown.chars.any(sets_right_to_left)
}

// What a name is sorted by. It has no capitals or invisible characters, and single spaces.
pub fn key(name: Str) -> Text {
  visible = without(name, unicode.is_default_ignorable)
  unicode.name_key(unicode.words(visible).join(" "))
}

fn sorted_letters(name: Str) -> List<Char> { letters(name).chars.list().sorted() }

fn letters(name: Str) -> Text { unicode.name_key(without(name, is_unseen)) }

fn without(name: Str, is_dropped: fn(Char) -> Bool) -> Text {
  var kept = ""
  for char in name.chars {
    if not is_dropped(char) { kept.push_char(char) }
  }

  kept
}
