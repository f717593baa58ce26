// Titles are compared by what a reader sees, and not by how they were typed.
import unicode

// The page draws any run of whitespace as one space, and some characters not at all.
pub fn as_read(title: Str) -> Text {
  var drawn = ""
  for c in title.chars {
    if not unicode.is_default_ignorable(c) { drawn.push_char(c) }
  }

  unicode.nfc(unicode.words(drawn).join(" "))
}
