// Which names count as the same, whether they're of people, plans, steps or positions.
import unicode

// Names have the same key if they differ only in capitals, spacing or invisible characters.
pub fn key(name: Str) -> Text {
  var visible = ""
  for char in name.chars {
    if not unicode.is_default_ignorable(char) { visible.push_char(char) }
  }

  unicode.name_key(unicode.words(visible).join(" "))
}

pub fn is_same_name(a: Str, b: Str) -> Bool { key(a) == key(b) }
