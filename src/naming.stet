// A reader only sees an author's name, so signing with an account is worth little unless no other
// name could be taken for it.
import unicode

// Each letter, and what passes for it in one case or the other. Most are Cyrillic or Greek.
const lookalikes: List<(Char, Text)> = [
  ('a', "аαɑ"), ('b', "вβ"), ('c', "сϲᴄ"), ('d', "ԁ"), ('e', "еε"), ('g', "ɡ"), ('h', "нһη"),
  ('i', "l1|іӏιıǀ"), ('j', "јϳȷ"), ('k', "кκ"), ('m', "мμ"), ('n', "ν"), ('o', "0оοᴏ"), ('p', "рρ"),
  ('q', "ԛ"), ('s', "ѕꜱ"), ('t', "тτ"), ('u', "ᴜ"), ('v', "ᴠ"), ('w', "ԝᴡ"), ('x', "хχ"),
  ('y', "уүυ"), ('z', "ζᴢ"),
]

// Two names have the same look if they differ only in case, spacing, punctuation, characters that
// aren't drawn, or letters that are drawn alike.
pub fn look_of(name: Str) -> Text {
  var look = ""
  for typed in unicode.fold_full(unicode.nfkd(name)).chars {
    seen = lookalikes.first_where(it => it.1.contains("{typed}"))?.0 else typed

    // A dot above an i or a j only takes the place of its own.
    if seen == '\u{307}' and (look.ends_with("i") or look.ends_with("j")) { continue }
    if unicode.is_word_char(seen) and not unicode.is_default_ignorable(seen) {
      look.push_char(seen)
    }
  }

  look
}

// Whether a name reads as it's spelled, so that its look can be trusted.
pub fn is_plain(name: Str) -> Bool {
  for c in name.chars {
    // These can have letters drawn in reverse order.
    if c is '\u{202A}'..='\u{202E}' | '\u{2066}'..='\u{2069}' { return false }
  }

  // Other spaces can be too thin to see, so they don't end a word.
  words = unicode.split_where(name, c => c is ' ' | '\u{A0}' | '\u{3000}')
  not look_of(name).is_empty() and words.all(is_in_one_alphabet)
}

fn is_in_one_alphabet(word: Str) -> Bool {
  var alphabets = Set<unicode.Script>()
  for c in unicode.nfkd(word).chars {
    if alphabet_of(c) is some(alphabet) { _ = alphabets.add(alphabet) }
  }

  alphabets.size <= 1
}

// What names have besides letters and ASCII.
const signs = "‘’“”«»ʻʼ‐–—·・ーـ"

// None for what goes with any alphabet. Other signs count as an alphabet of their own, since many
// are drawn like letters.
fn alphabet_of(c: Char) -> unicode.Script? {
  if unicode.is_default_ignorable(c) { return none }
  match unicode.script(c) {
    :inherited => none
    :common if c <= '~' or signs.contains("{c}") => none
    :hiragana | :katakana | :hangul | :bopomofo => :han  // One name may mix these.
    else => unicode.script(c)
  }
}
