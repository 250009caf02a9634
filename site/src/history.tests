import ../../share/words { Thing, Word }
import ../../src/years { NamedGuess, Place }

fn year(number: Int, clue: List<Word>, target: Place, guessed: Place) -> Memory {
  candidates: List<Thing> = ["Kite", "Tent", "Drum", "Fog", "Owl", "Library"]
  Memory {
    number,
    is_anniversary: false,
    giver: "Ann",
    new_charm: "soft",
    candidates,
    clue,
    target,
    target_now: candidates[target],
    guesses: [NamedGuess { name: "Bo", place: guessed }],
    story: "",
    is_own: false,
  }
}

test "a charm's meanings are its clues' targets, newest first, even if missed or repeated" {
  memories = [
    year(1, ["warm"], 0, 0),
    year(2, ["tall", "night", "warm"], 0, 5),
    year(3, ["warmth"], 2, 2),
    year(4, ["night", "warm"], 4, 1),
  ]
  expect meanings_of("warm", memories) == ["Owl", "Kite", "Kite"]
  expect meanings_of("warmth", memories) == ["Drum"]

  // A charm doesn't get a meaning just by being added.
  expect meanings_of("soft", memories).is_empty()
  expect meanings_of("warm", []).is_empty()
}

test "a corrected thing has its years, and a charm's meanings keep the spelling that was played" {
  memories = [Memory { ..year(1, ["warm"], 0, 0), target_now: "Kites" }, year(2, ["tall"], 0, 0)]
  expect years_as_target("Kites", memories) == [1] and years_as_target("Kite", memories) == [2]
  expect meanings_of("warm", memories) == ["Kite"]
}
