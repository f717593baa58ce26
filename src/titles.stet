// Titles are compared by what a reader sees, and not by how they were typed.
import calls
import unicode

// The page draws any run of whitespace as one space, and some characters not at all.
pub fn as_read(title: Str) -> Text {
  var drawn = ""
  for c in title.chars {
    if not unicode.is_default_ignorable(c) { drawn.push_char(c) }
  }

  unicode.nfc(unicode.words(drawn).join(" "))
}

// Two assumptions count as the same if their titles have the same gist.
pub fn gist_of(title: Str) -> Text {
  var seen = ""
  for c in title.chars {
    if is_visible(c) { seen.push_char(straightened(c)) }
  }

  (gist, _) = unicode.split_suffix_where(seen, is_full_stop)
  unicode.name_key(gist)
}

// An old log may have titles that aren't, so this can't be a part of the saved type.
pub fn is_readable(title: Str) -> Bool {
  var has_letter_or_digit = false
  for c in title.chars {
    if is_control(c) and not c.is_space() { return false }
    if is_visible(c) and (unicode.is_letter(c) or unicode.is_digit(c)) {
      has_letter_or_digit = true
    }
  }

  has_letter_or_digit
}

pub fn check_readable(title: Str) {
  if not is_readable(title) {
    fail calls.invalid(
      "A title needs a letter or a digit, and can't have a control character.",
      field: "title",
    )
  }
}

fn is_control(c: Char) -> Bool { unicode.category(c) is :control }

fn is_visible(c: Char) -> Bool {
  not (c.is_space() or is_control(c) or unicode.is_default_ignorable(c) or is_drawn_blank(c))
}

// Unicode doesn't call these ignorable: Braille's empty cell, the marks for annotations and
// objects, the hieroglyphs' joiners and blanks, and music's null notehead.
fn is_drawn_blank(c: Char) -> Bool {
  c is '\u{2800}' | '\u{FFF9}'..='\u{FFFC}' | '\u{13430}'..='\u{13442}' | '\u{1D159}'
}

table straightened(c: Char) -> Char {
  '‘' or '’' or '‚' or '‛' or 'ʼ' => '\''
  '“' or '”' or '„' or '\u{201f}' => '"'
  else                            => c
}

// The others end a sentence in Chinese and Japanese, Armenian, Urdu, Hindi and Amharic.
fn is_full_stop(c: Char) -> Bool {
  c is '.' | '。' | '．' | '｡' | '\u{589}' | '\u{6D4}' | '।' | '።'
}
