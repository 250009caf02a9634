import /share/words { Word, mentions }
import ./bracelet { Bracelet }
import ./pool
import ../helpers/samples { every_char_where, flag, sample_bracelet, seven_charms, tags }

// No single word repeats one of these.
const five_things = "A barn owl\nA box kite\nA bell tent\nA tin drum\nA sea fog"

// Whether `line` repeats `thing`, on which starting, adding and correcting have to agree.
fn is_repeat(thing: Str, line: Str) -> Bool {
  // A generated line may be one of these words, which then can't be a charm.
  charms =
    seven_charms.filter(charm => not mentions(thing, charm) and not mentions(line, charm))[..3]
  both = bracelet.start("Ours", "ann", charms, "{five_things}\n{thing}\n{line}")
  before = bracelet.start("Ours", "ann", charms, "{five_things}\n{thing}").bracelet
  var added = copy before, corrected = copy before
  expect pool.add(edit added, line) == both.skipped
  pool.correct(edit corrected, "A box kite", line) catch e {
    expect e.message == "The pool already has “{before.pool[5]}”."
  }

  expect both.bracelet == added and (added == before) == (corrected == before)
  expect (added == before) == (both.skipped.size == 1)
  added == before
}

test "things that differ by an accent, a sign or a picture are all kept" {
  things = "C\nC++\nC#\nRose\nRosé\nBò\nBơ\nBố\n1.5\n15\n-15\n🐈 food\n🐕 food"
  expect sample_bracelet(things).pool.join("\n") == things
}

test "any character that shows makes a different thing" (word: Word, extra: Char) {
  shows = unicode.is_word_char(extra) or unicode.is_punctuation_or_symbol(extra)
  if not shows or unicode.is_default_ignorable(extra) { return }
  expect not is_repeat(word, "{extra}{word}")

  // A dot on an "I" makes "İ", which is the same letter.
  letters = unicode.trim_where(unicode.nfkd(word), c => unicode.mark_category(c) is not none)
  dots_an_i = extra == '\u{307}' and ["i", "I", "ı"].any(letter => letters.ends_with(letter))
  expect is_repeat(word, "{word}{extra}") == dots_an_i
}

test "capitals, hyphens and the way that a letter is typed don't" {
  repeat =
    each("CAFÉ AU LAIT", "cafe\u{301}-au-lait", " Café  au\u{a0}lait\u{200b}", "Ｃａｆé au lait")
  expect is_repeat("Café au lait", repeat)
}

// A piece of a thing's name, and the ways to type it.
table Piece      | spellings: List<Text> {
  a              | ["a", "A", "ａ", "𝐚", "a\u{200b}", "\u{ad}a"]
  acute_a        | ["á", "Á", "a\u{301}"]
  i              | ["i", "I", "İ", "ı", "i\u{307}", "I\u{307}", "Ｉ", "𝚤"]
  acute_i        | ["í", "Í", "ı\u{301}", "İ\u{301}"]
  i_on_a_dot     | ["ị", "Ị", "ı\u{323}", "İ\u{323}"]
  z              | ["z", "Z"]
  dotted_z       | ["ż", "Ż", "z\u{307}"]
  two_words      | ["o o", "o  o", "o\u{a0}o", "o-o", "o‑o", "o–o", "o—o", "o – o", "o--o"]
  one_word       | ["oo", "o\u{ad}o"]
  apostrophe     | ["'", "’", "‘", "‚", "‛", "ʼ", "＇"]
  quotation_mark | ["\"", "“", "”", "„", "\u{201f}", "\u{ff02}"]
  two            | ["2", "２", "𝟐", "②"]
  raised_two     | ["²", "\u{200b}²"]
  lowered_two    | ["₂"]
  square_meter   | ["m²", "M²", "㎡"]
  half           | ["½", "1\u{2044}2"]
  black_flag     | ["🏴", "🏴\u{fe0f}", "🏴{tags("gb")}", "🏴\u{e007f}"]
  england        | [flag("gbeng"), "{flag("gbeng")}\u{fe0f}", "{flag("gbeng")}{tags("x")}\u{e007f}"]
  scotland       | [flag("gbsct"), "🏴\u{fe0f}{tags("gbsct")}\u{e007f}"]
  france         | ["🇫🇷", "🇫🇷{tags("gbsct")}\u{e007f}"]
  italy          | ["🇮🇹"]
}

// Each piece comes with two choices of how to type it. Four of the longest fit in a name.
type Name = List<(Piece, u8, u8)> where it.size <= 4

fn Piece.typed(self, choice: u8) -> Text { @spellings[choice % @spellings.size] }

test "a name is a repeat however each piece of it is typed" (name: Name) {
  first = name.map(((piece, choice, _)) => piece.typed(choice)).join("")
  second = name.map(((piece, _, choice)) => piece.typed(choice)).join("")
  expect is_repeat("X{first}", "X{second}")
}

test "a name is another thing if any piece of it is swapped or moved" (
  name: Name,
  at: u8,
  other: Piece,
) {
  if name.is_empty() { return }
  var changed = copy name
  if each(true, false) {
    changed[at % name.size].0 = other
  } else {
    changed.swap(0, at % name.size)
  }

  first = name.map(((piece, choice, _)) => piece.typed(choice)).join("")
  second = changed.map(((piece, _, choice)) => piece.typed(choice)).join("")
  expect is_repeat("X{first}", "X{second}") == (changed.map(it => it.0) == name.map(it => it.0))
}

test "two pieces are repeats just if they're the same piece" {
  (piece, other) = (each(Piece.all), each(Piece.all))
  for first in piece.spellings {
    for second in other.spellings {
      expect is_repeat("X{first}", "X{second}") == (piece == other)
    }
  }
}

test "every hyphen or dash in Unicode counts as a space" {
  for range in (unicode.property_ranges("Dash") else never).chunks(2) {
    for code in range[0]..=range[1] {
      expect is_repeat("Ice cream", "Ice{Char.of(code) else never}cream")
    }
  }
}

test "every letter in Unicode repeats its capital and its small form" {
  for letter in every_char_where(unicode.is_letter) {
    for other in [unicode.upper("{letter}"), unicode.lower("{letter}")] {
      expect other == "{letter}" or is_repeat("X{letter}X", "X{other}X")
    }
  }
}

test "every fancy character repeats its plain form, unless it has a raised or lowered digit" {
  off_the_line = "⁰¹²³⁴⁵⁶⁷⁸⁹₀₁₂₃₄₅₆₇₈₉㍸㍹㎟㎠㎡㎢㎣㎤㎥㎦㎨㎯"
  for c in every_char_where(c => unicode.nfkc("{c}") != "{c}") {
    expect is_repeat("X{c}X", "X{unicode.nfkc("{c}")}X") == not off_the_line.chars.has(c)
  }
}

test "no invisible character makes a new thing, even beside a flag or a raised digit" {
  (before, after) =
    each((Text("S"), "oup"), ("2", "5"), ("2⁵", ""), ("🏴", "X"), (flag("gbwls"), "X"))

  // A byte order mark is saved as a space, which shows.
  for c in every_char_where(c => unicode.is_default_ignorable(c) and c != '\u{feff}') {
    expect is_repeat("{before}{after}", "{before}{c}{after}")
  }
}

test "the limits that README.md gives are so" {
  expect is_repeat("kir", "kır") and is_repeat("Floor 1", "Floor -1")
  expect not is_repeat("H2O", "H₂O")
}
