import ../../share/words { Word }
import ../../src/years { NamedGuess, Place }

fn year(number: Int, clue: List<Word>, target: Place, guessed: Place) -> Memory {
  Memory {
    number,
    is_anniversary: false,
    giver: "Ann",
    new_charm: "soft",
    candidates: ["Kite", "Tent", "Drum", "Fog", "Owl", "Library"],
    clue,
    target,
    guesses: [NamedGuess { name: "Bo", place: guessed }],
    story: "",
    is_own: false,
  }
}

test "a charm's meanings are its clues' targets, newest first, even if missed or repeated" {
  memories = [
    year(1, ["warm"], 0, 0),
    year(2, ["tall", "night", "warm"], 0, 5),
    year(3, ["warmth"], 2, 2),
    year(4, ["night", "warm"], 4, 1),
  ]
  expect meanings_of("warm", memories) == ["Owl", "Kite", "Kite"]
  expect meanings_of("warmth", memories) == ["Drum"]

  // A charm doesn't get a meaning just by being added.
  expect meanings_of("soft", memories).is_empty()
  expect meanings_of("warm", []).is_empty()
}
