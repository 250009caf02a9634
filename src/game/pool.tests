import sim
import /share/words { Word }

// Each of these letters stands for eighteen, which makes it the dearest to spell.
pub fn dear_charms(count: Size) -> List<Word> {
  List.filled_by(count, i => Word.of("{"ﷺ".repeat(17)}{i}") else panic("that's a word"))
}

pub fn numbers(count: Size) -> Text { List.filled_by(count, i => "{i}").join("\n") }

// Spelling a word allocates, so this measures work without a clock.
fn work_to_add(things: Size, charms: Size) -> Int {
  var ours = Bracelet { title: "Ours", host: "ann", players: ["ann"], charms: dear_charms(charms) }
  sim.bytes_allocated(() => { _ = add(edit ours, numbers(things)) })
}

test "many things cost little more than one to check against a long bracelet" {
  expect work_to_add(300, 103) < 2 * work_to_add(1, 103)
}
