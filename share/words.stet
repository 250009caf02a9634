// What can be a charm or a thing to guess, and when two words count as the same. The server
// decides, and the page uses this to warn a giver as they type.
import text_search
import unicode

pub type Word = Text where is_word(it)
pub type Thing = Text where is_thing(it)

pub const not_a_word = "A charm is one word, of up to 20 letters or digits."

pub fn is_word(text: Str) -> Bool {
  text.char_count() <= 20 and has_letter(text) and parts_of(text) == [text]
}

pub fn is_thing(text: Str) -> Bool { text.char_count() <= 40 and has_letter(text) }

// Says why `word` can't be a new charm, or returns none if it can.
pub fn clash(word: Str, charms: [Word], pool: [Thing]) -> Text? {
  claim (result is none)
    == ((every charm in charms { not matches(charm, word) })
      and (every thing in pool { not mentions(thing, word) }))

  for charm in charms {
    if matches(charm, word) { return "“{word}” matches the charm “{charm}”." }
  }

  for thing in pool {
    if mentions(thing, word) { return "“{word}” matches “{thing}”, which is in the pool." }
  }

  none
}

pub fn matches(word: Str, other: Str) -> Bool { are_alike(spelling(word), spelling(other)) }

// Whether `word` matches a word in `thing`. A charm has no spaces or punctuation, so "yoyo" counts
// as a word in "Red yo-yo", and so does "redyoyo".
pub fn mentions(thing: Str, word: Str) -> Bool {
  matches(thing, word)
    or unicode.words(thing).any(spaced => matches(spaced, word))
    or parts_of(thing).any(part => matches(part, word))
}

// What's left of some text without its capitals, accents, fancy letters, spaces and punctuation.
pub fn spelling(text: Str) -> Text { parts_of(text_search.fold(unicode.nfkc(text))).join("") }

// The runs of letters and digits. A few letters are invisible, and could disguise a word.
fn parts_of(text: Str) -> List<Str> {
  unicode.split_where(text, c => not is_visible_letter(c)).filter(part => not part.is_empty())
}

fn is_visible_letter(c: Char) -> Bool {
  unicode.is_word_char(c) and not unicode.is_default_ignorable(c)
}

fn has_letter(text: Str) -> Bool {
  for c in text.chars {
    if is_visible_letter(c) and unicode.mark_category(c) is none { return true }
  }

  false
}

fn are_alike(a: Str, b: Str) -> Bool { a == b or is_plural_of(a, b) or is_plural_of(b, a) }

// This knows the regular English plurals. It leaves short words alone, so that "his" isn't "hi".
fn is_plural_of(many: Str, one: Str) -> Bool {
  if one.size < 3 { return false }
  if one.strip_suffix("y") is some(stem) and many == "{stem}ies" { return true }
  many == "{one}s" or (many == "{one}es" and takes_es.any(ending => one.ends_with(ending)))
}

const takes_es: [Str] = ["s", "x", "z", "ch", "sh", "o"]
