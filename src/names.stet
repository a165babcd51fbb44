// Says when two spellings are the same name, of a river or a landmark.
import unicode

const dot: Char = '\u{307}'  // The combining dot above.

fn without_ignorables(name: Str) -> Text {
  var visible = ""
  for char in name.chars {
    if not unicode.is_default_ignorable(char) { visible.push_char(char) }
  }

  visible
}

// Whether it's an accent that Unicode puts between a letter and its dot, as it does one below.
fn goes_before_dot(char: Char) -> Bool { unicode.nfd("{dot}{char}") != "{dot}{char}" }

// Turkish pairs ı with I and i with İ, and other languages pair i with I, so all four are one
// letter. In a folded name, İ is an i and a separate dot.
fn with_plain_i(folded: Str) -> Text {
  if folded.is_ascii() { return folded }
  var plain = "", is_on_i = false
  for char in unicode.nfd(folded).replace("ı", "i").chars {
    if is_on_i and char == dot { continue }
    plain.push_char(char)
    is_on_i = char == 'i' or (is_on_i and goes_before_dot(char))
  }

  plain
}

// Two names are the same just if their keys are equal.
pub fn name_key(name: Str) -> Text {
  // Invisible characters go first, since one can stand between two spaces, or before an accent.
  visible = without_ignorables(name)
  with_plain_i(unicode.name_key(unicode.words(visible).join(" ")))
}
