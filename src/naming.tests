test "names that a reader would confuse have the same look" {
  (name, disguise) = each(
    ("Ann", "aNN"),
    ("Ann", " Ann."),
    ("Ann", "A\u{200B}nn\u{3164}\u{2800}"),
    ("Ann", "\u{FF21}nn"),
    ("Ann Lee", "Ann \u{A0}Lee"),
    ("Alice", "AIice"),
    ("Alice", "Ali\u{307}ce"),
    ("Tom", "T\u{1D0F}m"),
    ("Bo", "\u{412}\u{43E}"),
    ("Zo\u{EB}", "Zoe\u{308}"),
  )
  expect look_of(name) == look_of(disguise)
}

test "real names are plain, and are told apart" {
  names: [Str] = [
    "Ann", "Anne", "Ann B", "Ann 2", "Hùng", "Hưng", "O'Neil-Roy", "Вера", "Вера Smith", "Νίκος",
    "山田ひかり", "राम", "रमा", "علی\u{200C}رضا", "O’Hara", "Kaʻiulani", "Gal·la", "ジョン・スミー",
    "王\u{3000}Tom", "Tom 🚀",
  ]
  expect names.all(is_plain)
  expect Set.of(names.map(look_of)).size == names.size
}

test "a name isn't plain if it's invisible, drawn backward or spelled in two alphabets" {
  expect not is_plain(
    each(
      "\u{200B}",
      "...",
      "\u{202E}nnA",
      "\u{410}nn",
      "\u{13AA}nn",
      "\u{13AA}\u{200A}nn",
      "E\u{3BD}a",
    )
  )
}

// The letters, digits and symbols beyond ASCII that are drawn, and aren't a form of some other.
fn basic_characters() -> List<Char> {
  var found = List<Char>()
  for code in 0x80..0x20000 {
    c = Char.of(code) else continue
    is_basic = unicode.nfkd("{c}") == "{c}" and not unicode.is_default_ignorable(c)
    if is_basic and unicode.category(c).label is "Lu" | "Ll" | "Lo" | "Nd" | "Nl" | "Sm" | "So" {
      found.push(c)
    }
  }

  found
}

test "every alphabet can spell a name, and nothing from outside one can stand in for its letters" {
  set_time_limit(2m)
  for c in basic_characters() {
    if unicode.is_letter(c) { expect is_plain("{c}{c}") }
    expect is_plain("A{c}ice") == (unicode.script(c) is :latin)
    expect is_plain("В{c}ра") == (unicode.script(c) is :cyrillic)
    expect is_plain("र{c}म") == (unicode.script(c) is :devanagari)
  }
}
