// A reader only sees an author's name, so signing with an account is worth little unless no other
// name could be taken for it.
import unicode

// Each letter, and what passes for it in one case or the other. Most are Cyrillic or Greek.
const lookalikes: List<(Char, Text)> = [
  ('a', "аαɑ"), ('b', "вβ"), ('c', "сϲ"), ('d', "ԁ"), ('e', "еε"), ('g', "ɡ"), ('h', "нһη"),
  ('i', "l1|іӏιıǀ"), ('j', "јϳ"), ('k', "кκ"), ('m', "мμ"), ('n', "ν"), ('o', "0оο"), ('p', "рρ"),
  ('q', "ԛ"), ('s', "ѕ"), ('t', "тτ"), ('w', "ԝ"), ('x', "хχ"), ('y', "уүυ"), ('z', "ζ"),
]

// Two names have the same look if they differ only in case, spacing, punctuation, characters that
// aren't drawn, or letters that are drawn alike.
pub fn look_of(name: Str) -> Text {
  var look = ""
  for typed in unicode.fold_full(unicode.nfkd(name)).chars {
    seen = lookalikes.first_where(it => it.1.contains("{typed}"))?.0 else typed
    if unicode.is_word_char(seen) and not unicode.is_default_ignorable(seen) {
      look.push_char(seen)
    }
  }

  look
}

// Whether a name reads as it's spelled, so that its look can be trusted.
pub fn is_plain(name: Str) -> Bool {
  for c in name.chars {
    // These can have letters drawn in reverse order.
    if c is '\u{202A}'..='\u{202E}' | '\u{2066}'..='\u{2069}' { return false }
  }

  spelled = unicode.nfkd(name)
  not look_of(name).is_empty() and unicode.words(spelled).all(is_in_one_alphabet)
}

// Scripts that have no capitals are let off, since a Japanese name mixes several.
fn is_in_one_alphabet(word: Str) -> Bool {
  var alphabets = Set<unicode.Script>()
  for c in word.chars {
    if unicode.is_upper(c) or unicode.is_lower(c) { _ = alphabets.add(unicode.script(c)) }
  }

  alphabets.size <= 1
}
