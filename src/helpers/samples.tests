// The pools, charms and bracelets that tests share. These are plain values, and need no server.
import /share/words { Word }
import ../game/bracelet { Bracelet }
import ../game/year { Place }

// ## Pools
// Each has a thing on each line, as a host would type it.

// A test gets this one unless it asks for another.
pub const six_things = "Lighthouse\nIce cream\nVolcano\nOwl\nFull moon\nLibrary"

// The tickets' cases usually have this one.
pub const usual_pool = "Owl\nKite\nTent\nDrum\nFog\nSoup"

// Its first thing needs correcting.
pub const paris_pool = "paris\nOwl\nKite\nTent\nDrum\nFog"

// Its second line repeats the first.
pub const two_boats = "Bo's boat\nBo’s boat\nOwl\nKite\nTent\nDrum"

// Its last five only look like repeats.
pub const ten_things =
  "Owl\nKite\nTent\nDrum\nFog\n{flag("gbeng")} Rugby\n{scotland}\n{flag("gbwls")} Rugby\n2⁵\n25"

pub const scotland = "{flag("gbsct")} Rugby"

pub fn flag(code: Str) -> Text { "🏴{tags(code)}\u{e007f}" }

// These invisible letters say whose a black flag is, if they end with a cancel tag.
pub fn tags(code: Str) -> Text {
  code.bytes.map(byte => "{Char.of(0xe0000 + Int(byte)) else never}").join("")
}

// The things "0", "1" and so on.
pub fn numbers(count: Size) -> Text { List.filled_by(count, i => "{i}").join("\n") }

// ## Charms

pub const first_charms: List<Text> = ["warm", "tall", "night"]

// The charms for years 1 to 10. None matches a word in the pools above.
pub const ten_charms: [Str] = [
  "salt", "hush", "glow", "far", "red", "wet", "big", "old", "shy", "tin",
]

// The whole bracelet after four of those years.
pub const seven_charms: List<Text> = ["warm", "tall", "night", "salt", "hush", "glow", "far"]

// Each of these letters stands for eighteen, which makes it the dearest to spell.
pub fn dear_charms(count: Size) -> List<Word> {
  List.filled_by(count, i => Word.of("{"ﷺ".repeat(17)}{i}") else panic("that's a word"))
}

pub fn every_char_where(is_wanted: fn(Char) -> Bool) -> List<Char> {
  var found = List<Char>()
  for code in 0..0x110000 {
    if Char.of(code) is some(c) and is_wanted(c) { found.push(c) }
  }

  found
}

// ## Bracelets

pub const noon = Moment.epoch() + 12h

// Ann hosts Bo and Cy, and this many years are over.
pub fn sample_bracelet(things: Str = six_things, years: Size = 0) -> Bracelet {
  var ours = bracelet.start("Ours", "ann", first_charms, things).bracelet
  ours.players = ["ann", "bo", "cy"]
  for _ in 0..years { add_past_year(edit ours) }
  ours
}

// Deals a year, gives its clue and closes it with no guesses.
pub fn add_past_year(edit ours: Bracelet, target: Place = 0) {
  number = ours.past_years.size + 1
  _ = year.deal(edit ours, "seed", noon)
  _ = year.give_clue(edit ours, "word{number}", ["warm"], noon)
  year.close(edit ours, target, [])
}
