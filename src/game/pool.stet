// The things to guess.
import calls
import unicode
import /share/limits { candidate_count, max_pool_size, max_thing_length }
import /share/words { SpelledCharms, Thing, mentions }
import ./bracelet { Bracelet }
import ./repeats { repeat_key }

// This many bytes is more than a full pool of the longest things, in any script.
const max_text_size = max_pool_size * 200

// A ligature can stand for eighteen characters, and every new charm is checked against them all.
const max_spelled_out = 120

// A refusal is shown at one of the host's fields: the lines to add, or a thing's new name.
pub const things_field = "things"
const name_field = "name"

// Adds a thing for each line, unless the pool already has it. Returns those that were skipped.
pub fn add(edit bracelet: Bracelet, lines: Str) -> List<Thing> {
  claim identical(bracelet, Bracelet { ..old bracelet, pool: bracelet.pool })
  claim every thing in old bracelet.pool { bracelet.pool.has(thing) }
  claim every thing in bracelet.pool {
    (old bracelet.pool).has(thing) or every charm in bracelet.charms { not mentions(thing, charm) }
  }

  claim adds_no_repeat(old bracelet.pool, bracelet.pool)

  // Each line that isn't blank either joins the pool or is returned, and then it's a repeat.
  claim if succeeds {
    bracelet.pool.size + result.size == old bracelet.pool.size + lines.lines().count(has_text)
      and every line in result {
        any thing in bracelet.pool { repeat_key(thing) == repeat_key(line) }
      }
  }

  // This comes first, since an answer that depended on what was typed could give the word away.
  if bracelet.wrapped_by() is not none {
    fail calls.invalid(
      "A charm is wrapped, and a new thing might match it. Add things after the reveal.",
      field: things_field,
    )
  }

  if lines.size > max_text_size {
    fail calls.invalid("That's more text than a pool can hold.", field: things_field)
  }

  spelled = SpelledCharms(bracelet.charms)
  var known = Set.of(bracelet.pool.map(thing => repeat_key(thing))), skipped = List<Thing>()
  for at, line in lines.lines() {
    invariant adds_no_repeat(old bracelet.pool, bracelet.pool)
    invariant every key: Text {
      known.has(key) == any thing in bracelet.pool { repeat_key(thing) == key }
    }

    invariant every repeat in skipped { known.has(repeat_key(repeat)) }
    invariant bracelet.pool.size + skipped.size
      == old bracelet.pool.size + lines.lines()[..at].count(has_text)

    thing = read_thing(line, things_field) else continue
    if known.add(repeat_key(thing)) {
      add_thing(edit bracelet.pool, thing, spelled)
    } else {
      skipped.push(thing)
    }
  }

  skipped
}

// Each thing either was there already, as many times, or repeats no other. Claims use this, and it
// never runs. `rules.new_things_are_different` checks it at each change, and is proved to agree.
pub spec fn adds_no_repeat(was: [Thing], now: [Thing]) -> Bool {
  every i in 0..now.size {
    now.count(it => it == now[i]) <= was.count(it => it == now[i])
      or every other in 0..now.size { other == i or repeat_key(now[other]) != repeat_key(now[i]) }
  }
}

spec fn has_text(line: Str) -> Bool { not unicode.words(line).join(" ").is_empty() }

pub fn remove(edit bracelet: Bracelet, thing: Str) {
  position = bracelet.pool.find_where(other => other == thing) else return
  check_not_dealt(bracelet, thing)
  if bracelet.pool.size <= candidate_count {
    fail calls.invalid("A pool needs at least {candidate_count} things. Add another first.")
  }

  _ = bracelet.pool.remove(position)
}

// Gives the thing that the host saw as `seen` the name that they typed. Its years as a target
// go with it.
pub fn correct(edit bracelet: Bracelet, seen: Str, typed: Str) {
  spec was = old bracelet
  claim if fails { identical(bracelet, was) }
  claim identical(bracelet, Bracelet {
    ..was,
    pool: bracelet.pool,
    corrected_targets: bracelet.corrected_targets,
  })

  // Just that thing changes. It keeps its years, and every other year stays with its own thing.
  claim if succeeds {
    was.pool.find(seen) is some(at)
      and bracelet.pool.size == was.pool.size
      and (every other in 0..was.pool.size {
        other == at or bracelet.pool[other] == was.pool[other]
      })
      and every i in 0..was.past_years.size {
        bracelet.target_now(i)
          == if was.target_now(i) == seen { bracelet.pool[at] } else { was.target_now(i) }
      }
  }

  // Whatever counts as a repeat, two things never end up with one name.
  claim every thing in bracelet.pool {
    bracelet.pool.count(it => it == thing) <= max(1, was.pool.count(it => it == thing))
  }

  claim adds_no_repeat(was.pool, bracelet.pool)

  // As in `add`, this comes first.
  if bracelet.wrapped_by() is not none {
    fail calls.invalid(
      "A charm is wrapped, and a new name might match it. Correct things after the reveal."
    )
  }

  position = bracelet.pool.find_where(other => other == seen)
    else fail calls.invalid("“{seen}” is no longer in the pool under that name.")
  name = read_name(typed)
  if name == seen { return }
  check_not_dealt(bracelet, seen)

  key = repeat_key(name)
  for at, other in bracelet.pool {
    if at != position and repeat_key(other) == key {
      fail calls.invalid("The pool already has “{other}”.", field: name_field)
    }
  }

  check_no_charm(name, SpelledCharms(bracelet.charms), name_field)
  bracelet.pool[position] = name
  for i in 0..bracelet.past_years.size {
    invariant every year in 0..was.past_years.size {
      bracelet.target_now(year)
        == if year < i and was.target_now(year) == seen { name } else { was.target_now(year) }
    }

    if bracelet.target_now(i) == seen { bracelet.corrected_targets[i] = name }
  }
}

// Otherwise the target's own name could become a charm, and be its clue.
fn check_not_dealt(bracelet: Bracelet, thing: Str) {
  if bracelet.this_year is some(open) and open.candidates.any(other => other == thing) {
    fail calls.invalid("“{thing}” is a candidate this year, so it has to stay for now.")
  }
}

fn read_name(typed: Str) -> Thing {
  lines = unicode.trim(typed).lines()
  if lines.size > 1 {
    fail calls.invalid("A thing's name is one line.", field: name_field)
  }

  read_thing(lines.first() else "", name_field)
    else fail calls.invalid("A thing's name can't be blank.", field: name_field)
}

// Returns none for a blank line.
fn read_thing(line: Str, field: Str) -> Thing? {
  claim if succeeds { (result is not none) == has_text(line) }

  text = unicode.words(line).join(" ")
  if text.is_empty() { return none }
  if Thing.of(text) is some(thing) and unicode.nfkc(thing).char_count() <= max_spelled_out {
    return thing
  }

  fail calls.invalid(
    "“{unicode.truncate(text, 45)}” needs a word, and at most {max_thing_length} characters.",
    field: field,
  )
}

fn add_thing(edit pool: List<Thing>, thing: Thing, spelled: SpelledCharms) {
  claim if succeeds {
    every charm in spelled.charms { not mentions(thing, charm) }
  }

  claim pool == if succeeds { (old pool) + [thing] } else { old pool }

  check_no_charm(thing, spelled, things_field)
  if pool.size >= max_pool_size {
    fail calls.invalid("A pool holds at most {max_pool_size} things.", field: things_field)
  }

  pool.push(thing)
}

fn check_no_charm(thing: Thing, spelled: SpelledCharms, field: Str) {
  if spelled.first_in(thing) is some(charm) {
    fail calls.invalid("“{thing}” can't join the pool, since “{charm}” is a charm.", field: field)
  }
}
