test "names that a reader would confuse have the same look" {
  (name, disguise) = each(
    ("Ann", "aNN"),
    ("Ann", " Ann."),
    ("Ann", "A\u{200B}nn\u{3164}\u{2800}"),
    ("Ann", "\u{FF21}nn"),
    ("Ann Lee", "Ann \u{A0}Lee"),
    ("Alice", "AIice"),
    ("Bo", "\u{412}\u{43E}"),
    ("Zo\u{EB}", "Zoe\u{308}"),
  )
  expect look_of(name) == look_of(disguise)
}

test "real names are plain, and are told apart" {
  names: [Str] = [
    "Ann", "Anne", "Ann B", "Ann 2", "Hùng", "Hưng", "O'Neil-Roy", "Вера", "Вера Smith", "Νίκος",
    "山田ひかり", "राम", "रमा", "علی\u{200C}رضا",
  ]
  expect names.all(is_plain)
  expect Set.of(names.map(look_of)).size == names.size
}

test "a name isn't plain if it's invisible, drawn backward or spelled in two alphabets" {
  expect not is_plain(
    each("\u{200B}", "...", "\u{202E}nnA", "\u{410}nn", "\u{13AA}nn", "E\u{3BD}a")
  )
}
