// One group's game, as it's saved. Nothing in it is secret from its players.
import calls
import unicode
import /share/limits { candidate_count, first_charm_count }
import /share/words { Thing, Word, matches, mentions }
import ./anniversary { Interval }
import ./pool
import ./repeats
import ./year { PastYear, Year }

pub type Title = Text
  where not it.is_blank() and it.char_count() <= 60, "Enter a name of up to 60 characters."

pub data Bracelet {
  title: Title,
  host: Text,
  players: List<Text>,  // These are account ids, in the order that they'll give.
  invitation_code: Text = "",
  pool: List<Thing> = [],
  charms: List<Word> = [],  // The first three, and then one for each clue, once it's unwrapped.
  deal_count: Int = 0,      // This gives each year its id.
  this_year: Year? = none,
  past_years: List<PastYear> = [],
  anniversary_interval: Interval? = none,

  // The latest name of each target that has been corrected since, by its position in `past_years`.
  // The year itself keeps the spelling that was played.
  corrected_targets: Map<Int, Thing> = Map(),
}

spec fn Bracelet.has_no_clash(self) -> Bool {
  every i in 0..@charms.size {
    (every earlier in 0..i { not matches(@charms[earlier], @charms[i]) })
      and (every thing in @pool { not mentions(thing, @charms[i]) })
  }
}

// `skipped` has the lines that didn't join its pool, since they were repeats.
pub data NewBracelet { bracelet: Bracelet, skipped: List<Thing> }

pub fn start(title: Title, host: Str, first_charms: [Text], things: Str) -> NewBracelet {
  claim if succeeds {
    result.bracelet.charms.size == first_charm_count and result.bracelet.has_no_clash()
  }

  claim if succeeds { pool.adds_no_repeat([], result.bracelet.pool) }

  // Each charm is the whole of what was typed.
  claim if succeeds {
    every i in 0..first_charm_count { result.bracelet.charms[i] == unicode.trim(first_charms[i]) }
  }

  claim if succeeds {
    identical(result.bracelet, Bracelet {
      title,
      host,
      players: [host],
      pool: result.bracelet.pool,
      charms: result.bracelet.charms,
    })
  }

  if first_charms.size != first_charm_count {
    fail calls.invalid("A bracelet starts with {first_charm_count} charms.")
  }

  var bracelet = Bracelet { title, host, players: [host] }
  skipped = pool.add(edit bracelet, things)
  if bracelet.pool.size < candidate_count {
    why = if repeats.notice_of(skipped) is some(notice) { " {notice}" } else { "" }
    fail calls.invalid(
      "The pool needs {candidate_count} different things.{why}",
      field: pool.things_field,
    )
  }

  for typed in first_charms {
    invariant bracelet.has_no_clash()

    bracelet.add_charm(read_charm(typed))
  }

  NewBracelet { bracelet, skipped }
}

pub fn read_charm(typed: Str) -> Word {
  Word.of(unicode.trim(typed)) else fail calls.invalid(words.not_a_word)
}

pub fn Bracelet.add_charm(edit self, word: Word) {
  // A charm is refused for these two reasons, and for no other.
  claim fails
    == ((any charm in old @charms { matches(charm, word) })
      or (any thing in old @pool { mentions(thing, word) }))

  // Whatever counts as a match, no charm comes twice, and none is the name of a thing to guess.
  claim if succeeds {
    not (old @charms).has(word) and every thing in @pool { thing != word }
  }

  claim if succeeds { @charms == (old @charms) + [word] } else { @charms == old @charms }
  claim identical(self, Bracelet { ..old self, charms: @charms })

  @check_new_charm(word)
  prove every charm in @charms { charm != word }
  prove every thing in @pool { thing != word }
  @charms.push(word)
}

pub fn Bracelet.check_new_charm(self, word: Word) {
  if words.clash(word, @charms, @pool) is some(reason) { fail calls.invalid(reason) }
}

// The giver whose charm is wrapped, from an anniversary's clue until its reveal.
pub fn Bracelet.wrapped_by(self) -> Text? {
  open = try @this_year
  if open.is_anniversary and open.has_clue() { open.giver } else { none }
}

// Years are numbered from 1.
pub fn Bracelet.past_year(self, number: Int) -> PastYear? {
  if number >= 1 { @past_years.get(number - 1) } else { none }
}

// The thing that counts `past_years[i]` among its years as a target, by its name today.
pub fn Bracelet.target_now(self, i: Int) -> Thing {
  @corrected_targets.get(i) else @past_years[i].candidates[@past_years[i].target]
}
