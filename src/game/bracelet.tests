import ../helpers/samples { numbers, six_things }

fn start_with(charms: [Text], things: Str = six_things) -> Bracelet {
  start("Ours", "ann", charms, things).0
}

test "a bracelet starts with its three charms, and a tidied pool" {
  started = start_with(
    ["warm ", " tall", "Night"],
    things: "  Big   wave \r\n\n{six_things}\nOWL\nice-cream",
  )
  expect started.charms == ["warm", "tall", "Night"]
  expect started.pool.join("\n") == "Big wave\n{six_things}"
}

test "things that differ by an accent, a sign or a picture are all kept" {
  things = "C\nC++\nC#\nRose\nRosé\nBò\nBơ\nBố\n1.5\n15\n-15\n🐈 food\n🐕 food"
  expect start_with(["warm", "tall", "night"], things: things).pool.join("\n") == things
}

fn is_added(thing: Str, beside: Thing) -> Bool {
  var ours = Bracelet { title: "Ours", host: "ann", players: ["ann"], pool: [beside] }
  _ = pool.add(edit ours, thing)
  ours.pool.size == 2
}

test "any character that shows makes a different thing" (word: Word, extra: Char) {
  shows = unicode.is_word_char(extra) or unicode.is_punctuation_or_symbol(extra)
  if not shows or unicode.is_default_ignorable(extra) { return }
  expect is_added("{extra}{word}", beside: word)

  // A dot on an "I" makes "İ", which is the same letter.
  letters = unicode.trim_where(unicode.nfkd(word), c => unicode.mark_category(c) is not none)
  dots_an_i = extra == '\u{307}' and ["i", "I", "ı"].any(letter => letters.ends_with(letter))
  expect is_added("{word}{extra}", beside: word) == not dots_an_i
}

test "capitals, hyphens and the way that a letter is typed don't" {
  repeat =
    each("CAFÉ AU LAIT", "cafe\u{301}-au-lait", " Café  au\u{a0}lait\u{200b}", "Ｃａｆé au lait")
  expect not is_added(repeat, beside: "Café au lait")
}

test "it doesn't start with more charms, or fewer" {
  expect start_with(["a", "b"]) fails e and e.message == "A bracelet starts with 3 charms."
  expect start_with(["a", "b", "c", "d"]) fails e
    and e.message == "A bracelet starts with 3 charms."
}

test "the first charms follow the same rules as later ones" {
  (third, reason) = each(
    ("WARM", "“WARM” matches the charm “warm”."),
    ("moons", "“moons” matches “Full moon”, which is in the pool."),
    ("very cold", "A charm is one word, of up to 20 letters or digits."),
  )
  expect start_with(["warm", "tall", third]) fails e and e.message == reason
}

test "a pool is refused if it's too small, too large or has a line that isn't a thing" {
  expect start_with(["a", "b", "c"], things: numbers(300)).pool.size == 300
  (things, reason) = each(
    (
      Text("1\n2\n3\n4\n5\n5"),
      "The pool needs 6 different things. Skipped 1 line as a repeat: “5”.",
    ),
    ("1\n2\n3\n4\n5", "The pool needs 6 different things."),
    ("Owl\n".repeat(20_000), "That's more text than a pool can hold."),
    ("{numbers(300)}\nOwl", "A pool holds at most 300 things."),
    ("{six_things}\n???", "“???” needs a word, and at most 40 characters."),
  )
  expect start_with(["a", "b", "c"], things: things) fails e and e.message == reason
}
