// What can be a charm or a thing to guess, and when two words count as the same. The server
// decides, and the page uses this to warn a giver as they type.
import text_search
import unicode
import ./limits { max_charm_length, max_thing_length }

pub type Word = Text where is_word(it)
pub type Thing = Text where is_thing(it)

pub const not_a_word = "A charm is one word, of up to {max_charm_length} letters or digits."

pub fn is_word(text: Str) -> Bool {
  text.char_count() <= max_charm_length and has_letter(text) and parts_of(text) == [text]
}

pub fn is_thing(text: Str) -> Bool { text.char_count() <= max_thing_length and has_letter(text) }

// Says why `word` can't be a new charm, or returns none if it can.
pub fn clash(word: Str, charms: [Word], pool: [Thing]) -> Text? {
  claim (result is none)
    == ((every charm in charms { not matches(charm, word) })
      and (every thing in pool { not mentions(thing, word) }))

  for charm in charms {
    if matches(charm, word) { return "“{word}” matches the charm “{charm}”." }
  }

  for thing in pool {
    if mentions(thing, word) { return "“{word}” matches “{thing}”, which is in the pool." }
  }

  none
}

pub fn matches(word: Str, other: Str) -> Bool {
  claim if word == other { result }

  are_alike(spelling(word), spelling(other))
}

// Whether `word` matches a word in `thing`.
pub fn mentions(thing: Str, word: Str) -> Bool { has_match(spellings_in(thing), spelling(word)) }

// Spelling is slow, so to check a whole pool against a long bracelet, each charm is spelled once.
pub type SpelledCharms { pub readonly charms: [Word], spellings: List<Text> }
  claim @spellings.size == @charms.size
  claim every i in 0..@charms.size { @spellings[i] == spelling(@charms[i]) }

pub fn SpelledCharms.new(charms: [Word]) -> SpelledCharms {
  SpelledCharms { charms, spellings: charms.map(charm => spelling(charm)) }
}

// Returns the first charm that `thing` mentions.
pub fn SpelledCharms.first_in(self, thing: Str) -> Word? {
  claim (result is none) == (every charm in @charms { not mentions(thing, charm) })

  in_thing = spellings_in(thing)
  for i, charm in @charms {
    if has_match(in_thing, @spellings[i]) { return charm }
  }

  none
}

// A charm has no spaces or punctuation, so "yoyo" counts as a word in "Red yo-yo", and so does
// "redyoyo".
fn spellings_in(thing: Str) -> List<Text> {
  var found = unicode.words(thing) + parts_of(thing)
  found.push(thing)
  found.map(spelling)
}

fn has_match(spellings: [Text], wanted: Str) -> Bool {
  spellings.any(other => are_alike(other, wanted))
}

// What's left of some text without its capitals, accents, fancy letters, spaces and punctuation.
fn spelling(text: Str) -> Text {
  // A search's folding only knows the common capitals and accents.
  folded = unicode.fold_simple(text_search.fold(unicode.nfkc(text)))
  without_accents(parts_of(folded).join(""))
}

// A mark stays if it's how its letter's own script spells words, as Hindi's vowels are.
fn without_accents(text: Str) -> Text {
  var kept = "", script = unicode.Script.unknown
  for c in text.chars {
    if unicode.mark_category(c) is none {
      script = unicode.script(c)
    } else if unicode.script(c) != script or script is :greek | :cyrillic | :common {
      continue
    }

    kept.push_char(c)
  }

  kept
}

// The runs of letters and digits. A few letters are invisible, and could disguise a word.
fn parts_of(text: Str) -> List<Str> {
  unicode.split_where(text, c => not is_visible_letter(c)).filter(part => not part.is_empty())
}

fn is_visible_letter(c: Char) -> Bool {
  unicode.is_word_char(c) and not unicode.is_default_ignorable(c)
}

fn has_letter(text: Str) -> Bool {
  for c in text.chars {
    if is_visible_letter(c) and unicode.mark_category(c) is none { return true }
  }

  false
}

fn are_alike(a: Str, b: Str) -> Bool { a == b or is_plural_of(a, b) or is_plural_of(b, a) }

// This knows the regular English plurals.
fn is_plural_of(many: Str, one: Str) -> Bool {
  if is_too_short_for_a_plural(one) { return false }
  if many.strip_suffix("ies") is some(stem) and one.strip_suffix("y") == stem { return true }
  added = many.strip_prefix(one) else return false
  match added {
    "s" => not one.ends_with("s")
    "es" => takes_es.any(ending => one.ends_with(ending))
    "zes" => one.ends_with("z")
    else => false
  }
}

// "TV" and "ax" have plurals, but "his" isn't more than one "hi".
fn is_too_short_for_a_plural(word: Str) -> Bool {
  word.size < 2 or (word.size == 2 and "aeiouy".has(word[1]))
}

const takes_es: [Str] = ["s", "x", "z", "ch", "sh", "o"]
