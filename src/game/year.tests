import ../helpers/samples { add_past_year, noon, numbers, sample_bracelet, six_things }

fn dealt() -> Bracelet {
  var ours = sample_bracelet()
  _ = deal(edit ours, "seed", noon)
  ours
}

test "the players give in turn" {
  ours = sample_bracelet(years: 4)
  expect ours.past_years.map(past => past.giver) == ["ann", "bo", "cy", "ann"]
}

test "a year isn't dealt to someone alone, twice, or once the bracelet is full" {
  var alone = sample_bracelet(), begun = dealt(), full = sample_bracelet(years: 100)
  alone.players.truncate(1)
  expect deal(edit alone, "seed", noon) fails e and e.message.starts_with("It takes two")
  expect deal(edit begun, "seed", noon) fails e and e.message == "This year has already begun."
  expect deal(edit full, "seed", noon) fails e and e.message == "This bracelet is full."
}

test "the candidates are six different things from the pool" (seed: Text) {
  ours = sample_bracelet("{six_things}\nKite\nTent")
  candidates = draw_candidates(ours, seed, false)
  expect Set.of(candidates).size == 6 and candidates.all(thing => ours.pool.has(thing))
}

test "no target comes up again while six things haven't had their turn" (targets: [Place; 5]) {
  var ours = sample_bracelet("{six_things}\nKite\nTent\nDrum\nFog")
  for target in targets { add_past_year(edit ours, target) }
  expect Set.of(ours.past_years.map(past => past.candidates[past.target])).size == 5
}

test "a clue may use the new charm, or leave it for another year" {
  var ours = dealt()
  clue: List<Word> = each(["soft"], ["night", "soft", "warm"], ["tall", "warm"])
  expect give_clue(edit ours, " soft ", clue, noon) is none
  expect ours.charms == ["warm", "tall", "night", "soft"] and ours.this_year?.clue == clue
  expect give_clue(edit ours, "loud", clue, noon) fails e and e.message.contains("already has")
}

test "a giver's mistakes are explained" {
  mistakes: List<(Text, List<Word>, Text)> = [
    ("soft", [], "Jingle from 1 to 3 charms."),
    ("soft", ["warm", "tall", "night", "soft"], "Jingle from 1 to 3 charms."),
    ("soft", ["warm", "hoot"], "“hoot” isn't on the bracelet."),
    ("soft", ["warm", "tall", "warm"], "A clue can only use “warm” once."),
    ("Nights", ["warm"], "“Nights” matches the charm “night”."),
    ("owl", ["warm"], "“owl” matches “Owl”, which is in the pool."),
    ("", ["warm"], "A charm is one word, of up to 20 letters or digits."),
  ]
  for (charm, clue, reason) in mistakes {
    var ours = dealt()
    expect give_clue(edit ours, charm, clue, noon) fails e and e.message == reason
  }
}

// A pool of `size` numbers, in which each of `targets` has been a year's target.
fn after_targets(size: Size, targets: [Thing]) -> Bracelet {
  var ours = sample_bracelet(numbers(size))
  for thing in targets {
    candidates: Candidates = [thing, "a", "b", "c", "d", "e"]
    ours.past_years.push(PastYear { giver: "bo", candidates, clue: [], target: 0, guesses: [] })
  }

  ours
}

test "an anniversary has three old targets, unless the pool has too few, or too few others" (
  seed: Text,
) {
  cases: List<(Size, List<Thing>, Int)> = [
    (20, ["0", "1", "2", "3"], 3),
    (20, ["0", "1"], 2),
    (20, ["0", "0", "0"], 1),
    (20, ["0", "removed"], 1),
    (20, ["removed"], 0),
    (7, ["0", "1", "2", "3", "4"], 4),
    (6, ["0", "1", "2", "3", "4", "5", "0"], 6),
  ]
  for (size, targets, expected) in cases {
    ours = after_targets(size, targets)
    candidates = draw_candidates(ours, seed, true)
    expect Set.of(candidates).size == 6 and candidates.all(thing => ours.pool.has(thing))
    expect candidates.count(thing => targets.has(thing)) == expected
  }
}

test "each old target is as likely to come back, however often it has, and in any place" {
  ours = after_targets(20, ["0", "0", "0", "0", "1", "1", "2", "3", "4", "5"])
  deals = List.filled_by(1200, i => draw_candidates(ours, "{i}", true))
  for thing in ours.pool[..6] {
    expect 530 < deals.count(it => it.has(thing)) < 670
    for place in 0..6 { expect 65 < deals.count(it => it[place] == thing) < 135 }
  }
}

test "an anniversary's others are those that have been the target least often" (seed: Text) {
  ours = after_targets(9, ["0", "1", "2", "3", "4", "5", "0", "1", "2", "3", "4", "5", "6", "7"])
  candidates = draw_candidates(ours, seed, true)
  expect candidates.has("6") and candidates.has("7") and candidates.has("8")
}
