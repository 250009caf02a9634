import ../src/helpers/samples { every_char_where }

test "a charm is one word, in any script" {
  expect is_word(each("moon", "Café", "cafe\u{301}", "R2D2", "луна", "月", "चाँद", "1999"))
  expect is_word("a".repeat(20)) and not is_word("a".repeat(21))
}

test "a charm can't be a phrase, a picture or invisible" {
  expect not is_word(
    each("", " ", "full moon", "moon ", "yo-yo", "a_b", "🌙", "\u{301}", "\u{3164}", "mo\u{200b}on")
  )
}

test "a thing has a word in it, and fits on a card" {
  expect is_thing(each("Grandma's kitchen", "🎂 Cake", "7"))
  expect not is_thing("") and not is_thing(" ?! ")
  expect is_thing("é".repeat(40)) and not is_thing("é".repeat(41))
}

test "capitals, accents and fancy letters don't make a new word" {
  expect matches("cafe", each("CAFE", "Café", "cafe\u{301}", "ｃａｆｅ", "𝐜𝐚𝐟𝐞", "Cafés"))
  expect matches("Луна", "луна") and matches("Straße", "STRASSE")
}

test "nor do rare accents, or rare capitals" {
  expect matches("owl", each("ow\u{1dc0}l", "owl\u{20d2}", "owl\u{5c4}"))
  expect mentions("Lucky 7\u{fe0f}\u{20e3}", "7")
  expect matches("ᏣᎳᎩ", "ꮳꮃꭹ") and matches("Ɫa", "ɫa")
}

test "no mark in Unicode makes a new word of a Latin, Greek or Cyrillic one, or of a number" {
  for mark in every_char_where(c => unicode.mark_category(c) is not none) {
    for (first, rest) in [("o", "wl"), ("λ", "υκος"), ("л", "уна"), ("4", "2")] {
      for marked in ["{mark}{first}{rest}", "{first}{mark}{rest}", "{first}{rest}{mark}"] {
        expect matches("{first}{rest}", marked)
      }
    }
  }
}

test "every letter in Unicode matches its capital and its small form" {
  for letter in every_char_where(unicode.is_letter) {
    word = "a{letter}a"
    expect matches(word, "A{unicode.upper_char(letter)}A")
    expect matches(word, "a{unicode.lower_char(letter)}a")
  }
}

test "every accented Latin or Greek letter matches its plain one" {
  for letter in every_char_where(c => unicode.script(c) is :latin | :greek) {
    parts = unicode.nfd("{letter}")
    plain = unicode.trim_where(parts, c => unicode.mark_category(c) is not none)
    expect matches("a{letter}a", "a{plain}a")
  }
}

test "a mark that's part of a script's spelling does make a new word" {
  (word, other) =
    each(("कल", "कुल"), ("कम", "काम"), ("ขาว", "ข้าว"), ("かき", "かぎ"), ("мои", "мой"))
  expect not matches(word, other)
}

test "a regular plural doesn't make a new word" {
  (one, many) = each(
    ("cat", "cats"),
    ("box", "boxes"),
    ("berry", "berries"),
    ("cookie", "cookies"),
    ("sky", "skies"),
    ("pie", "pies"),
    ("glass", "glasses"),
    ("bus", "buses"),
    ("house", "houses"),
    ("octopus", "octopuses"),
    ("potato", "potatoes"),
    ("shoe", "shoes"),
    ("witch", "witches"),
    ("rose", "roses"),
    ("menu", "menus"),
    ("axe", "axes"),
    ("lens", "lenses"),
    ("gas", "gases"),
    ("waltz", "waltzes"),
    ("maze", "mazes"),
    ("TV", "TVs"),
    ("ax", "axes"),
    ("quiz", "quizzes"),
  )
  expect matches(one, many)
}

// As a grammar book has it.
fn plural_of(one: Str) -> Text {
  if ["s", "x", "z", "ch", "sh"].any(ending => one.ends_with(ending)) { return "{one}es" }
  if one.strip_suffix("y") is some(stem) and not "aeiou".has(stem[stem.size - 1]) {
    return "{stem}ies"
  }

  "{one}s"
}

test "whatever its last two letters, a word matches its plural, and not a doubled last s" {
  for before in 'a'..='z' {
    for last in 'a'..='z' {
      ending = "{before}{last}"
      long = "gr{ending}"
      expect matches(long, plural_of(long))
      expect matches(ending, plural_of(ending)) == not "aeiouy".chars.has(last)
      expect not matches("{long}s", "{long}ss")
    }
  }
}

test "the limits that README.md gives are so" {
  (thing, word) =
    each(("Wolf", "wolves"), ("東京タワー", "東京"), ("Owl", "0wl"), ("Owl", "\u{41e}wl"))
  expect is_word(word) and not mentions(thing, word)
}

test "words that only look alike don't match" {
  (word, other) = each(
    ("his", "hi"),
    ("toe", "to"),
    ("care", "car"),
    ("cares", "car"),
    ("moon", "moonlight"),
    ("princess", "prince"),
    ("tease", "tea"),
    ("please", "plea"),
    ("tense", "ten"),
    ("princess", "princes"),
    ("brass", "bras"),
  )
  expect not matches(word, other)
}

test "a thing mentions each of its words, and itself run together" {
  expect mentions("Grandma's red yo-yo", each("grandma", "grandmas", "RED", "yo", "yoyo"))
  expect mentions("Ice\u{a0}cream", "cream") and mentions("Ice cream", "icecreams")
  expect mentions("Cats and dogs", "cat")
}

test "a thing doesn't mention a piece of one of its words" {
  expect not mentions("Lighthouse keeper", each("light", "house", "keep"))
}

test "any two charms are both mentioned by a thing that's made of them" (a: Word, b: Word) {
  thing = "{a}{each(" ", "-", ", ")}{b}"
  expect mentions(thing, a) and mentions(thing, b)
}
