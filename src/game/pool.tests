import sim
import ../helpers/samples { dear_charms, every_char_where, numbers }

// Spelling a word allocates, so this measures work without a clock.
fn work_to_add(things: Size, charms: Size) -> Int {
  var ours = Bracelet { title: "Ours", host: "ann", players: ["ann"], charms: dear_charms(charms) }
  sim.bytes_allocated(() => { _ = add(edit ours, numbers(things)) })
}

test "many things cost little more than one to check against a long bracelet" {
  expect work_to_add(300, 103) < 2 * work_to_add(1, 103)
}

// The pool's work for one thing, up to its refusal or the check of a charm against it.
fn work_for(thing: Str) -> Int {
  var ours = Bracelet { title: "Ours", host: "ann", players: ["ann"] }
  sim.bytes_allocated(() => {
    _ = add(edit ours, thing) catch _ { [] }
    ours.add_charm("warm")
  })
}

// A thing with as many words as will fit.
const wordy_thing = "é-ü ".repeat(10)

test "a thing of ligatures costs little more than a wordy one" {
  expect work_for("ﷺ".repeat(40)) < 2 * work_for(wordy_thing)
}

test "and so does a thing of any character that's spelled as several" {
  most = 2 * work_for(wordy_thing)
  for c in every_char_where(c => unicode.nfkc("{c}").char_count() > 2) {
    for count in [5, 10, 20, 39] { expect work_for("a" + "{c}".repeat(count)) < most }
  }
}

test "a thing can still have a ligature, or be as long as it may with many" {
  thing = each(Text("محمد ﷺ"), "a" + "…".repeat(39), "ﬃ".repeat(40))
  var ours = Bracelet { title: "Ours", host: "ann", players: ["ann"] }
  expect add(edit ours, thing).is_empty() and ours.pool.size == 1
}
