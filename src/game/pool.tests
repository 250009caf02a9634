import sim
import /share/words { Word }

// Each of these letters stands for eighteen, which makes it the dearest to spell.
pub fn dear_charms(count: Size) -> List<Word> {
  List.filled_by(count, i => Word.of("{"ﷺ".repeat(17)}{i}") else panic("that's a word"))
}

pub fn numbers(count: Size) -> Text { List.filled_by(count, i => "{i}").join("\n") }

// Spelling a word allocates, so this measures work without a clock.
fn work_to_add(things: Size, charms: Size) -> Int {
  var ours = Bracelet { title: "Ours", host: "ann", players: ["ann"], charms: dear_charms(charms) }
  sim.bytes_allocated(() => { _ = add(edit ours, numbers(things)) })
}

test "many things cost little more than one to check against a long bracelet" {
  expect work_to_add(300, 103) < 2 * work_to_add(1, 103)
}

// The pool's work for one thing, up to its refusal or the check of a charm against it.
fn work_for(thing: Str) -> Int {
  var ours = Bracelet { title: "Ours", host: "ann", players: ["ann"] }
  sim.bytes_allocated(() => {
    _ = add(edit ours, thing) catch _ { 0 }
    ours.add_charm("warm")
  })
}

// A thing with as many words as will fit.
const wordy_thing = "é-ü ".repeat(10)

test "a thing of ligatures costs little more than a wordy one" {
  expect work_for("ﷺ".repeat(40)) < 2 * work_for(wordy_thing)
}
