// These tests break each rule in `State.rules` on purpose. The mutations never do, so nothing else
// would notice if a rule were weakened or removed. The helpers come first, and then the tests, by
// the subjects of state_rules.stet. To find a rule's tests, search for its words.
import sim
import /share/words { Thing, Word }
import ./game/anniversary { Interval }
import ./game/pool
import ./game/year { Guess, PastYear, Year }
import ./helpers/samples { dear_charms, numbers }
import ./secrets

// ## States to start from

// Ann hosts two bracelets, and Bo is the giver in each. Only "clued" has its clue.
fn sample_state() -> State {
  var sample = State {}
  for id in ["dealt", "clued"] {
    var ours = Bracelet {
      title: "Ours",
      host: "ann",
      players: ["cy", "ann", "bo"],
      invitation_code: id,
      deal_count: 1,
      pool: ["Lighthouse", "Ice cream", "Volcano", "Owl", "Full moon", "Library"],
      charms: ["warm", "tall", "night"],
    }

    ours.this_year = Year {
      id: 1,
      giver: "bo",
      candidates: ours.pool,
      waiting_since: Moment.epoch(),
    }

    if id == "clued" { force_clue(edit ours, "soft", ["soft"]) }
    sample.bracelets.insert(id, ours)
    sample.targets.insert(id, Private("bo", 2))
  }

  sample
}

// Each of these players has guessed the first candidate in "clued".
fn guessed_by(players: [Str]) -> State {
  var sample = sample_state()
  for player in players { sample.guesses.put(("clued", player), Private(player, 0)) }
  sample
}

// The year in "clued" is over. Its target was "Volcano", and Cy guessed wrong.
fn after_a_year() -> State {
  var sample = guessed_by(["cy"])
  close_year(edit sample)
  sample
}

// The year in "dealt" is an anniversary.
fn anniversary_state() -> State {
  var sample = sample_state()
  _ = sample.bracelets.update("dealt", it => {
    it.pool.push("Kite")
    edit_year(edit it, open => { open.is_anniversary = true })
  })

  sample
}

// ## Edits

fn edit_year(edit ours: Bracelet, make_edit: fn(edit Year)) {
  if edit ours.this_year is some(open) { make_edit(edit open) }
}

fn set_clue(edit ours: Bracelet, clue: List<Word>) {
  edit_year(edit ours, open => { open.clue = clue })
}

fn force_clue(edit ours: Bracelet, charm: Word, clue: List<Word>) {
  ours.charms.push(charm)
  set_clue(edit ours, clue)
}

fn wrap(edit db: State, charm: Word, clue: List<Word> = ["warm"], owner: Str = "bo") {
  _ = db.bracelets.update("dealt", it => set_clue(edit it, clue))
  db.wrapped_charms.put("dealt", Private(owner, charm))
}

fn close_year(edit db: State) {
  secrets.reveal_year(edit db, "clued", db.bracelets.get("clued") else panic("it's in the sample"))
}

// ## Which rule an edit breaks

// Returns the name of the rule that `user_id` breaks by this edit, or "".
fn broken_by(
  user_id: Str,
  role: Int = 0,
  before: State = sample_state(),
  make_edit: fn(edit State),
) -> Text {
  var after = copy before, tx = saved_state.fake_tx(user_id, Moment.epoch(), role)
  make_edit(edit after)
  saved_state.run_rules(before, after, edit tx)
  tx.broken_rule.map(rule => "{rule.text()}") else ""
}

// The same, for an edit of just one bracelet.
fn broken_in(
  id: Str,
  user_id: Str,
  before: State = sample_state(),
  make_edit: fn(edit Bracelet),
) -> Text {
  broken_by(user_id, before: before, current => { _ = current.bracelets.update(id, make_edit) })
}

fn broken_after_a_year(user_id: Str, make_edit: fn(edit Bracelet)) -> Text {
  broken_in("clued", user_id, before: after_a_year(), make_edit)
}

// Begins year 3 in "clued".
fn broken_by_beginning(interval: Interval, is_anniversary: Bool) -> Text {
  var before = after_a_year()
  _ = before.bracelets.update("clued", it => {
    it.past_years.push(copy it.past_years[0])
    it.anniversary_interval = interval
  })

  broken_by("bo", before: before, current => {
    current.targets.put("clued", Private("cy", 4))
    _ = current.bracelets.update("clued", it => {
      _ = year.deal(edit it, "seed", Moment.epoch())
      edit_year(edit it, open => { open.is_anniversary = is_anniversary })
    })
  })
}

// Passes the year in "dealt" on to Cy, and tampers with the new one in the same change.
fn broken_by_passing(user_id: Str, tamper: fn(edit Year)) -> Text {
  broken_by(user_id, current => {
    current.targets.put("dealt", Private("cy", 4))
    _ = current.bracelets.update("dealt", it => {
      it.this_year = none
      _ = year.deal(edit it, "seed", Moment.epoch())
      edit_year(edit it, tamper)
    })
  })
}

// Closes the year in "clued" as a mutation would, and tampers with it in the same change.
fn broken_by_closing(
  user_id: Str = "bo",
  before: State = guessed_by(["cy"]),
  tamper: fn(edit PastYear),
) -> Text {
  broken_by(user_id, before: before, current => {
    close_year(edit current)
    _ = current.bracelets.update("clued", it => tamper(edit it.past_years[0]))
  })
}

fn broken_by_wrapping(make_edit: fn(edit State)) -> Text {
  broken_by("bo", before: anniversary_state(), make_edit)
}

// Bo has wrapped "soft", and Cy has guessed.
fn broken_while_wrapped(make_edit: fn(edit State)) -> Text {
  var before = anniversary_state()
  wrap(edit before, "soft")
  before.guesses.put(("dealt", "cy"), Private("cy", 0))
  broken_by("ann", before: before, make_edit)
}

fn broken_by_unwrapping(tamper: fn(edit State)) -> Text {
  broken_while_wrapped(db => {
    secrets.reveal_year(
      edit db,
      "dealt",
      db.bracelets.get("dealt") else panic("it's in the sample"),
    )
    tamper(edit db)
  })
}

// What it costs to add things to a pool and check the rules, in bytes allocated.
fn work_to_grow_pool(old_things: Size, new_things: Size, charms: Size) -> Int {
  var before = sample_state()
  _ = before.bracelets.update("dealt", it => {
    _ = pool.add(edit it, numbers(old_things))
    it.charms = dear_charms(charms)
  })

  sim.bytes_allocated(() => {
    broken = broken_by("ann", before: before, current => {
      _ = current.bracelets.update("dealt", it => {
        _ = pool.add(edit it, numbers(old_things + new_things))
      })
    })

    expect broken == ""
  })
}

// ## Names

test "only staff can set someone else's name" {
  expect broken_by("ann", current => current.names.put("ann", "Ann")) == ""
  expect broken_by("bo", current => current.names.put("ann", "Ann")).contains("only staff")
  expect broken_by("bo", Role.staff.rank(), current => current.names.put("ann", "Ann")) == ""
}

// ## Players

test "only its players change a bracelet" {
  expect broken_in("dealt", "di", it => it.players.push("di")) == ""
  expect broken_in("dealt", "di", it => it.players.reverse()).contains("only its players")
}

test "only the host changes the pool, the anniversaries, the link or who else plays" {
  who = each("ann", "bo")
  broken = each(
    broken_in("dealt", who, it => it.pool.push("Tent")),
    broken_in("dealt", who, it => { it.anniversary_interval = 5 }),
    broken_in("dealt", who, it => { it.host = "bo" }),
    broken_in("dealt", who, it => { it.title = "Mine" }),
    broken_in("dealt", who, it => { it.invitation_code = "new" }),
    broken_in("dealt", who, it => {
      it.players.retain(player => player != "cy")
      if who == "ann" { it.invitation_code = "new" }
    }),
  )
  expect if who == "ann" { broken == "" } else { broken.contains("only the host") }
}

test "only the host changes the pool by correcting a thing" {
  expect broken_after_a_year("ann", it => pool.correct(edit it, "Volcano", "Geyser")) == ""
  expect broken_after_a_year("bo", it => pool.correct(edit it, "Volcano", "Geyser"))
    .contains("only the host")
}

test "nobody is seated by someone else, not even by the host" {
  expect broken_in("dealt", "bo", it => it.players.push("di")).contains("only the host")
  expect broken_in("dealt", "ann", it => it.players.push("di")).contains("nobody is seated")
}

test "removing a player replaces the link" {
  broken = broken_in("dealt", "ann", it => it.players.retain(player => player != "cy"))
  expect broken == "removing a player replaces the link"
}

test "only the host deletes a bracelet" {
  broken = broken_by("ann", current => {
    current.bracelets.remove("dealt")
    current.targets.remove("dealt")
  })

  expect broken == ""
  expect broken_by("bo", current => current.bracelets.remove("dealt")).contains("only the host")
  expect broken_by("mal", current => current.bracelets.remove("dealt")) != ""
}

test "a deleted bracelet leaves nothing behind" {
  expect broken_by("ann", current => current.bracelets.remove("dealt")).contains("nothing behind")
}

// ## Anniversaries

test "a year is an anniversary just if it was begun as one" {
  broken = each(
    broken_in("dealt", "ann", it => edit_year(edit it, open => { open.is_anniversary = true })),
    broken_by_passing("bo", open => { open.is_anniversary = true }),
    broken_by_closing(past => { past.is_anniversary = true }),
    broken_by_beginning(3, is_anniversary: false),
    broken_by_beginning(4, is_anniversary: true),
  )
  expect broken == "a year is an anniversary just if it was begun as one"
  expect broken_by_beginning(3, is_anniversary: true) == ""
}

test "an anniversary's clue has only older charms" {
  expect broken_by_wrapping(db => wrap(edit db, "soft", clue: ["warm", "soft"]))
    .contains("only older")
}

test "nothing joins the pool while a charm is wrapped, though things may leave it" {
  expect broken_while_wrapped(db => { _ = db.bracelets.update("dealt", it => it.pool.truncate(6)) })
    == ""
  broken = broken_while_wrapped(db => {
    _ = db.bracelets.update("dealt", it => { it.pool[6] = "Tent" })
  })

  expect broken == "nothing joins the pool while a charm is wrapped"
}

test "a wrapped charm stays as it is until the reveal" {
  broken = each(
    broken_while_wrapped(db => db.wrapped_charms.put("dealt", Private("bo", "loud"))),
    broken_while_wrapped(db => db.wrapped_charms.remove("dealt")),
  )
  expect broken == "a wrapped charm stays as it is until the reveal"
}

test "a wrapped charm matches no charm, and no word in the pool" {
  word: Word = each("Nights", "cream")
  expect broken_by_wrapping(db => wrap(edit db, word)).starts_with("a wrapped charm matches no")
}

test "the charm that's unwrapped is the one that was wrapped" {
  expect broken_by_unwrapping(_ => {}) == ""
  swapped = broken_by_unwrapping(db => {
    _ = db.bracelets.update("dealt", it => { it.charms[3] = "loud" })
  })

  expect swapped == "the charm that's unwrapped is the one that was wrapped"
  lost = broken_by_unwrapping(db => {
    _ = db.bracelets.update("dealt", it => it.charms.truncate(3))
  })

  expect lost.contains("one for each clue")
}

test "a wrapped charm comes and goes with its giver's clue" {
  expect broken_by_wrapping(db => wrap(edit db, "soft")) == ""
  broken = each(
    broken_by_wrapping(db => wrap(edit db, "soft", owner: "cy")),
    broken_by_wrapping(db => db.wrapped_charms.put("clued", Private("bo", "loud"))),
    broken_by_unwrapping(db => db.wrapped_charms.put("dealt", Private("bo", "loud"))),
  )
  expect broken == "a wrapped charm comes and goes with its giver's clue"
}

test "an anniversary's clue comes and goes with a wrapped charm" {
  expect broken_in("dealt", "bo", before: anniversary_state(), it => set_clue(edit it, ["warm"]))
    == "an anniversary's clue comes and goes with a wrapped charm"
}

// ## Charms

test "a charm is never changed or taken off" {
  expect broken_in("dealt", "ann", it => { it.charms[1] = "short" }).contains("never changed")
  expect broken_in("dealt", "ann", it => it.charms.truncate(2)).contains("never changed")
}

test "there are three charms, and one for each clue" {
  expect broken_in("dealt", "bo", it => it.charms.push("loud")).contains("one for each clue")
  expect broken_in("dealt", "bo", it => set_clue(edit it, ["warm"])).contains("one for each clue")
  short = Bracelet { title: "Short", host: "bo", players: ["bo"], charms: ["a", "b"] }
  expect broken_by("bo", current => current.bracelets.put("new", short)).contains("three charms")
}

test "there are three charms, and one for each clue, but an anniversary's only once it's revealed" {
  broken = broken_by_wrapping(db => {
    wrap(edit db, "soft")
    _ = db.bracelets.update("dealt", it => it.charms.push("soft"))
  })

  expect broken.contains("one for each clue")
}

test "a new charm matches no charm, and no word in the pool" {
  word: Word = each("Nights", "cream")
  expect broken_in("dealt", "bo", it => force_clue(edit it, "soft", ["warm"])) == ""
  expect broken_in("dealt", "bo", it => force_clue(edit it, word, ["warm"])).contains("a new charm")
}

// ## The pool

test "no word of a new thing matches a charm" {
  expect broken_in("dealt", "ann", it => it.pool.push("Night train")).contains("a new thing")
}

test "a new name in the pool repeats no other" {
  name: Thing = each("Owl", "OWL", "Ice–cream", "Lıbrary", "Bo’s boat")
  var before = sample_state()
  _ = before.bracelets.update("dealt", it => it.pool.extend(["Bo's boat", "Kite"]))
  broken = broken_in("dealt", "ann", before: before, it => {
    if each(true, false) { it.pool.push(name) } else { it.pool[7] = name }
  })

  expect broken.contains("repeats no other")
}

test "a new name in the pool repeats no other, though repeats that were saved can stay" {
  var before = sample_state()
  _ = before.bracelets.update("dealt", it => it.pool.extend(["Bo's boat", "Bo’s boat", "Kite"]))
  broken = broken_by("ann", before: before, current => {
    _ = current.bracelets.update("dealt", it => {
      match each(0..3) {
        0 => _ = pool.add(edit it, "Sled")
        1 => pool.correct(edit it, "Kite", "Sled")
        else => pool.remove(edit it, "Kite")
      }

      expect it.pool[6..8] == ["Bo's boat", "Bo’s boat"]
    })
  })

  expect broken == ""
}

test "a thing keeps its years as a target" {
  left_behind = broken_after_a_year("ann", it => { it.pool[2] = "Geyser" })
  given_away = broken_after_a_year(each("ann", "bo"), it => { it.corrected_targets[0] = "Owl" })
  taken_by_another = broken_after_a_year("ann", it => {
    it.pool[3] = "Owls"
    it.corrected_targets[0] = "Owls"
  })

  for broken in [left_behind, given_away, taken_by_another] {
    expect broken == "a thing keeps its years as a target"
  }
}

// Changes are made one at a time, so a slow one holds up every bracelet.
test "a change and its rules don't spell each charm again for each thing" {
  (old_things, new_things) = each((290, 1), (0, 290))
  expect work_to_grow_pool(old_things, new_things, charms: 103)
    < 2 * (
      work_to_grow_pool(old_things, new_things, charms: 1) + work_to_grow_pool(0, 1, charms: 103)
    )
}

// ## Deals

test "a year's six candidates differ, and stay in the pool" {
  expect broken_in("dealt", "ann", it => it.pool.truncate(5)).contains("six candidates")
  broken = broken_in("dealt", "ann", it => {
    if edit it.this_year is some(open) { open.candidates[0] = "Owl" }
  })

  expect broken.contains("six candidates")
}

test "a turn is passed to someone else" {
  expect broken_by_passing("bo", open => { open.giver = "bo" })
    == "a turn is passed to someone else"
}

test "a year is dealt in turn, and passed on only by someone who may" {
  expect broken_by_passing(each("ann", "bo"), _ => {}) == ""
  broken = each(
    broken_by_passing("cy", _ => {}),
    broken_by_passing("bo", open => { open.giver = "ann" }),
    broken_by_passing("bo", open => { open.id = 1 }),
    broken_by_passing("bo", open => { open.waiting_since += 1h }),
  )
  expect broken.contains("dealt in turn")
}

test "a year stays as it was dealt, even in the change that gives its clue" {
  broken = broken_in("dealt", "bo", it => {
    if each(false, true) { force_clue(edit it, "soft", ["soft"]) }
    edit_year(edit it, open => {
      open = each(
        Year { ..open, giver: "ann" },
        Year { ..open, candidates: open.candidates.reversed() },
        Year { ..open, id: 2 },
        Year { ..open, waiting_since: open.waiting_since + 1h },
      )
    })
  })

  expect broken == "a year stays as it was dealt"
}

test "a year stays as it was dealt, so it only begins with a deal and vanishes with its giver" {
  expect broken_in("dealt", "ann", it => { it.this_year = none }).contains("as it was dealt")
  broken = broken_by("bo", before: after_a_year(), current => {
    open = current.bracelets.get("dealt")?.this_year
    _ = current.bracelets.update("clued", it => { it.this_year = open })
  })

  expect broken.contains("as it was dealt")
}

test "a target belongs to its year's giver" {
  expect broken_by("bo", it => it.targets.put("clued", Private("ann", 2))).contains("belongs to")
}

test "a target stays for as long as its year is open" {
  expect broken_by("bo", it => it.targets.put("clued", Private("bo", 3))).contains("a target stays")
  expect broken_by("bo", it => it.targets.remove("clued")).contains("a target stays")
}

test "a target comes and goes with its giver's year" {
  broken = broken_by("bo", current => {
    current.targets.remove("dealt")
    _ = current.bracelets.update("dealt", it => {
      it.this_year = none
      _ = year.deal(edit it, "seed", Moment.epoch())
    })
  })

  expect broken == "a target comes and goes with its giver's year"
}

test "a year comes and goes with its giver's target, even if only its bracelet changes" {
  passed_on = broken_in("dealt", "bo", it => {
    it.this_year = none
    _ = year.deal(edit it, "seed", Moment.epoch())
  })

  left_behind = broken_in("dealt", "bo", it => {
    it.this_year = none
    it.players.retain(player => player != "bo")
  })

  expect each(passed_on, left_behind).contains("its giver's target")
}

// ## Clues

test "a clue is the giver's, and has up to three different charms" {
  attempts: List<(Text, List<Word>)> = [
    ("ann", ["warm"]),
    ("bo", ["hoot"]),
    ("bo", ["warm", "tall", "night", "soft"]),
    ("bo", ["warm", "warm"]),
    ("bo", ["soft", "tall", "soft"]),
  ]
  for (who, clue) in attempts {
    expect broken_in("dealt", who, it => force_clue(edit it, "soft", clue)).contains("the giver's")
  }
}

test "a clue stays as it was given" {
  expect broken_in("clued", "bo", it => set_clue(edit it, ["warm"])).contains("a clue stays")
}

// ## Guesses

test "a guess is one's own, at someone else's clue" {
  expect broken_by("cy", current => current.guesses.put(("clued", "cy"), Private("cy", 1))) == ""
  (who, id, player) = each(("ann", "clued", "cy"), ("bo", "clued", "bo"), ("cy", "dealt", "cy"))
  expect broken_by(who, current => current.guesses.put((id, player), Private(player, 1)))
    .contains("one's own")
}

test "a guess stays until it's revealed, or its player goes" {
  both = guessed_by(["cy", "ann"])
  deleted = broken_by(each("ann", "bo"), before: both, it => it.guesses.remove(("clued", "cy")))
  left_out = broken_by_closing(before: both, past => past.guesses.truncate(1))
  expect each(deleted, left_out).contains("a guess stays")
  removed = broken_by("ann", before: both, current => {
    current.guesses.remove(("clued", "cy"))
    _ = current.bracelets.update("clued", it => {
      it.players.retain(player => player != "cy")
      it.invitation_code = "new"
    })
  })

  expect removed == ""
}

test "an open guess belongs to one of its year's guessers" {
  broken = broken_by("di", it => it.guesses.put(("clued", "di"), Private("di", 1)))
  expect broken == "an open guess belongs to one of its year's guessers"
}

test "a guess doesn't outlast its year, or its player's seat" {
  after_its_year = broken_by("cy", before: guessed_by(["cy", "ann"]), current => {
    close_year(edit current)
    current.guesses.put(("clued", "cy"), Private("cy", 0))
  })

  after_its_player = broken_by("cy", before: guessed_by(["cy"]), current => {
    _ = current.bracelets.update("clued", it => it.players.retain(player => player != "cy"))
  })

  expect each(after_its_year, after_its_player).contains("doesn't outlast")
}

// ## Reveals

test "a year finishes with its giver, candidates and clue, and the candidates keep their order" {
  broken = each(
    broken_by_closing(past => { past.giver = "ann" }),
    broken_by_closing(past => past.candidates.swap(2, 3)),
    broken_by_closing(past => { past.candidates[0] = "Tent" }),
  )
  expect broken == "a year finishes with its giver, candidates and clue"
  expect broken_by_closing(_ => {}) == ""
}

test "guessing closes early only for someone who may hurry it" {
  expect broken_by("cy", before: guessed_by(["cy", "ann"]), close_year) == ""
  expect broken_by(each("ann", "bo"), before: guessed_by(["cy"]), close_year) == ""
  expect broken_by("cy", before: guessed_by(["cy"]), close_year).contains("closes early")
}

test "a year closes with a guess, and counts each guesser once" {
  broken = each(
    broken_by("bo", close_year),
    broken_by_closing(past => past.guesses.push(Guess { player: "cy", place: 0 })),
    broken_by_closing(past => past.guesses.push(Guess { player: "bo", place: 2 })),
  )
  expect broken.contains("counts each guesser once")
}

test "a finished year never changes" {
  expect broken_after_a_year("bo", it => { it.past_years[0].target = 3 })
    == "a finished year never changes"
}

test "the target that's revealed is the one that was dealt" {
  expect broken_by_closing(past => { past.target = 3 }).contains("that was dealt")
}

test "a guess that's revealed is one that was made" {
  changed = broken_by_closing(past => { past.guesses[0].place = 2 })

  // Cy may not hurry the year, and so makes it look as if Ann has guessed too.
  made_up = broken_by_closing("cy", past => past.guesses.push(Guess { player: "ann", place: 0 }))
  expect each(changed, made_up) == "a guess that's revealed is one that was made"
}

// ## Stories

test "only its giver tells a finished year's story" {
  (who, id) = (each("ann", "bo"), each("clued", "dealt"))
  broken = broken_by(who, before: after_a_year(), it => it.stories.put((id, 1), "Well…"))
  expect (broken == "") == (who == "bo" and id == "clued")
}

test "only its giver tells a finished year's story, and only while they still play" {
  var left = after_a_year()
  _ = left.bracelets.update("clued", it => it.players.retain(player => player != "bo"))
  expect broken_by("bo", before: left, it => it.stories.put(("clued", 1), "Well…"))
    .contains("story")
}

test "only its giver tells a finished year's story, and it only goes with its bracelet" {
  var told = after_a_year()
  told.stories.put(("clued", 1), "Well…")
  expect broken_by("ann", before: told, it => it.stories.remove(("clued", 1))).contains("story")
}
