import /share/words { Thing, every_char_where }
import ./bracelet { Bracelet }
import ./pool

const five_things = "Owl\nKite\nTent\nDrum\nFog"

// Whether `line` repeats `thing`, on which starting, adding and correcting have to agree.
fn is_repeat(thing: Str, line: Str) -> Bool {
  charms: List<Text> = ["warm", "tall", "night"]
  both = bracelet.start("Ours", "ann", charms, "{five_things}\n{thing}\n{line}")
  before = bracelet.start("Ours", "ann", charms, "{five_things}\n{thing}")
  var added = copy before, corrected = copy before
  _ = pool.add(edit added, line)
  pool.correct(edit corrected, "Kite", line) catch e {
    expect e.message == "The pool already has “{before.pool[5]}”."
  }

  expect both == added and (added == before) == (corrected == before)
  added == before
}

// A piece of a thing's name, and the ways to type it.
table Piece      | spellings: List<Text> {
  a              | ["a", "A", "ａ", "𝐚", "a\u{200b}", "\u{ad}a"]
  acute_a        | ["á", "Á", "a\u{301}"]
  i              | ["i", "I", "İ", "ı", "i\u{307}", "I\u{307}", "Ｉ", "𝚤"]
  acute_i        | ["í", "Í", "ı\u{301}", "İ\u{301}"]
  i_on_a_dot     | ["ị", "Ị", "ı\u{323}", "İ\u{323}"]
  z              | ["z", "Z"]
  dotted_z       | ["ż", "Ż", "z\u{307}"]
  two_words      | ["o o", "o  o", "o\u{a0}o", "o-o", "o‑o", "o–o", "o—o", "o – o", "o--o"]
  one_word       | ["oo", "o\u{ad}o"]
  apostrophe     | ["'", "’", "‘", "‚", "‛", "ʼ", "＇"]
  quotation_mark | ["\"", "“", "”", "„", "\u{201f}", "\u{ff02}"]
}

// Each piece comes with two choices of how to type it.
type Name = List<(Piece, u8, u8)> where it.size <= 8

fn Piece.typed(self, choice: u8) -> Text { @spellings[choice % @spellings.size] }

test "a name is a repeat however each piece of it is typed" (name: Name) {
  first = name.map(((piece, choice, _)) => piece.typed(choice)).join("")
  second = name.map(((piece, _, choice)) => piece.typed(choice)).join("")
  expect is_repeat("X{first}", "X{second}")
}

test "two pieces are repeats just if they're the same piece" {
  (piece, other) = (each(Piece.all), each(Piece.all))
  for first in piece.spellings {
    for second in other.spellings {
      expect is_repeat("X{first}", "X{second}") == (piece == other)
    }
  }
}

test "every hyphen or dash in Unicode counts as a space" {
  for range in (unicode.property_ranges("Dash") else never).chunks(2) {
    for code in range[0]..=range[1] {
      expect is_repeat("Ice cream", "Ice{Char.of(code) else never}cream")
    }
  }
}

test "every letter in Unicode repeats its capital and its small form" {
  for letter in every_char_where(unicode.is_letter) {
    for other in [unicode.upper("{letter}"), unicode.lower("{letter}")] {
      expect other == "{letter}" or is_repeat("X{letter}X", "X{other}X")
    }
  }
}
