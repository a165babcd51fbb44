// Says when two spellings are the same name, of a river or a landmark.
import unicode

fn without_ignorables(name: Str) -> Text {
  var visible = ""
  for char in name.chars {
    if not unicode.is_default_ignorable(char) { visible.push_char(char) }
  }

  visible
}

// Two names are the same just if their keys are equal.
pub fn name_key(name: Str) -> Text {
  // Invisible characters go first, since one can stand between two spaces, or before an accent.
  visible = without_ignorables(name)
  unicode.name_key(unicode.words(visible).join(" "))
}
