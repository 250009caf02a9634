// How a saved bracelet may change, from `was` to `now`. `State.rules` holds every change to these,
// whichever mutation made it. For a new bracelet, `was` is a blank one.
import /share/words { SpelledCharms, matches, mentions }
import ./bracelet { Bracelet }
import ./pool
import ./repeats { repeat_key }
import ./year { PastYear }

// ## Players

// Only `player` may have come or gone.
pub fn keeps_hosts_choices(player: Str, was: Bracelet, now: Bracelet) -> Bool {
  now.title == was.title
    and now.host == was.host
    and now.pool == was.pool
    and now.anniversary_interval == was.anniversary_interval
    and now.invitation_code == was.invitation_code
    and was.players.all(other => other == player or now.players.has(other))
    and now.players.all(other => other == player or was.players.has(other))
}

pub fn only_seats(newcomer: Str, was: Bracelet, now: Bracelet) -> Bool {
  var seated = copy was
  seated.players.push(newcomer)
  now == seated
}

pub fn seats_nobody_else(player: Str, was: Bracelet, now: Bracelet) -> Bool {
  now.players.all(other => other == player or was.players.has(other))
}

// Otherwise someone who's removed could come straight back.
pub fn removal_replaces_link(player: Str, was: Bracelet, now: Bracelet) -> Bool {
  now.invitation_code != was.invitation_code
    or was.players.all(other => other == player or now.players.has(other))
}

// ## Anniversaries

// A year is an anniversary if the host's choice says so when it's begun, and then stays what it is.
pub fn keeps_anniversaries(was: Bracelet, now: Bracelet) -> Bool {
  if just_closed(was, now) is some(closed) {
    return closed.is_anniversary == was.this_year?.is_anniversary and now.this_year is none
  }

  open = now.this_year else return true
  if was.this_year is some(begun) { return open.is_anniversary == begun.is_anniversary }
  number = was.past_years.size + 1
  open.is_anniversary == (was.anniversary_interval is some(interval) and number % interval == 0)
}

// A year's charm only comes with its clue, so those before the clue are from before the year.
pub fn anniversary_uses_old_charms(was: Bracelet, now: Bracelet) -> Bool {
  open = now.this_year else return true
  not open.is_anniversary or was.this_year == open or open.clue.all(word => was.charms.has(word))
}

// A new thing can't be checked against a wrapped charm without giving it away.
pub fn pool_waits_for_unwrapping(was: Bracelet, now: Bracelet) -> Bool {
  now.wrapped_by() is none or now.pool == was.pool or now.pool.all(thing => was.pool.has(thing))
}

// ## Charms

pub fn keeps_charms(was: Bracelet, now: Bracelet) -> Bool {
  was.charms.size <= now.charms.size
    and every i in 0..was.charms.size { now.charms[i] == was.charms[i] }
}

pub fn gains_a_charm_with_each_clue(was: Bracelet, now: Bracelet) -> Bool {
  i128(now.charms.size) - was.charms.size == clue_count(now) - clue_count(was)
}

// An anniversary's clue counts once it's over. Until then its charm is in `State.wrapped_charms`.
fn clue_count(bracelet: Bracelet) -> i128 {
  has_open_clue = bracelet.this_year is some(open) and open.has_clue() and not open.is_anniversary
  i128(bracelet.past_years.size) + if has_open_clue { 1 } else { 0 }
}

pub fn new_charms_are_free(was: Bracelet, now: Bracelet) -> Bool {
  every i in was.charms.size..now.charms.size {
    (every earlier in 0..i { not matches(now.charms[earlier], now.charms[i]) })
      and now.pool.all(thing => not mentions(thing, now.charms[i]))
  }
}

// ## The pool

pub fn new_things_are_free(was: Bracelet, now: Bracelet) -> Bool {
  if now.pool == was.pool { return true }
  charms = SpelledCharms(now.charms)
  now.pool.all(thing => was.pool.has(thing) or charms.first_in(thing) is none)
}

// Things that were saved before they counted as repeats may stay. This is the quick form of
// `pool.adds_no_repeat`, with each key worked out once. Keep them apart, so that a slip in one
// shows.
pub fn new_things_are_different(was: Bracelet, now: Bracelet) -> Bool {
  claim result == pool.adds_no_repeat(was.pool, now.pool)

  if now.pool == was.pool { return true }
  keys = now.pool.map(thing => repeat_key(thing))
  prove every i in 0..now.pool.size { keys[i] == repeat_key(now.pool[i]) }
  every i in 0..now.pool.size {
    now.pool.count(it => it == now.pool[i]) <= was.pool.count(it => it == now.pool[i])
      or every other in 0..now.pool.size { other == i or keys[other] != keys[i] }
  }
}

// A pool that changes and keeps its size has been corrected. Each finished year then stays with its
// target, under whatever name that has now.
pub fn years_follow_their_targets(was: Bracelet, now: Bracelet) -> Bool {
  if now.pool == was.pool or now.pool.size != was.pool.size {
    return now.corrected_targets == was.corrected_targets
  }

  was.past_years.size <= now.past_years.size and every i in 0..was.past_years.size {
    name = was.target_now(i)
    now.target_now(i) == if was.pool.find(name) is some(at) { now.pool[at] } else { name }
  }
}

// ## Deals

pub fn candidates_are_in_pool(now: Bracelet) -> Bool {
  open = now.this_year else return true
  Set.of(open.candidates).size == 6 and open.candidates.all(thing => now.pool.has(thing))
}

pub fn is_new_deal(was: Bracelet, now: Bracelet) -> Bool { now.deal_count != was.deal_count }

// However the line has changed, passing a turn takes it away from whoever had it.
pub fn passes_to_another(was: Bracelet, now: Bracelet) -> Bool {
  passed = was.this_year else return true
  not is_new_deal(was, now) or now.this_year?.giver != passed.giver
}

// A deal goes to the first player in line who isn't the giver already. It only replaces a year that
// may be passed on.
pub fn is_dealt_fairly(player: Str, time: Moment, was: Bracelet, now: Bracelet) -> Bool {
  if not is_new_deal(was, now) { return true }
  dealt = now.this_year else return false
  if was.this_year is some(passed) and not passed.may_be_hurried(player, was.host, time) {
    return false
  }

  was.deal_count < dealt.id
    and dealt.id == now.deal_count
    and was.players.first_where(other => other != was.this_year?.giver) == dealt.giver
    and not dealt.has_clue()
    and dealt.waiting_since == time
}

// Between deals, a year can only gain its clue, which starts its wait again.
pub fn keeps_deal(time: Moment, was: Bracelet, now: Bracelet) -> Bool {
  if is_new_deal(was, now) { return true }
  dealt = was.this_year else return now.this_year is none
  open =
    now.this_year else return just_closed(was, now) is not none or not now.players.has(dealt.giver)
  open.id == dealt.id
    and open.giver == dealt.giver
    and open.candidates == dealt.candidates
    and open.waiting_since == if open.clue == dealt.clue { dealt.waiting_since } else { time }
}

// ## Clues

pub fn new_clue_is_fair(player: Str, was: Bracelet, now: Bracelet) -> Bool {
  open = now.this_year else return true
  if not open.has_clue() or was.this_year == open { return true }
  was.this_year?.giver == player
    and open.clue.size <= 3
    and open.clue.all(word => now.charms.has(word))
    and every i in 0..open.clue.size { not open.clue[..i].has(open.clue[i]) }
}

// Once a year has its clue, it either stays as it is or is closed with that clue.
pub fn keeps_clue(was: Bracelet, now: Bracelet) -> Bool {
  open = was.this_year else return true
  not open.has_clue() or now.this_year == open or just_closed(was, now)?.clue == open.clue
}

// ## Guesses

pub fn is_guesser(player: Str, bracelet: Bracelet) -> Bool {
  open = bracelet.this_year else return false
  open.has_clue() and player != open.giver and bracelet.players.has(player)
}

pub fn reveals_guess_of(player: Str, was: Bracelet, now: Bracelet) -> Bool {
  just_closed(was, now) is some(closed) and closed.guesses.any(guess => guess.player == player)
}

// ## Reveals

pub fn just_closed(was: Bracelet, now: Bracelet) -> PastYear? {
  now.past_years.get(was.past_years.size)
}

// A target and a guess are only positions, so the candidates have to keep their order.
pub fn closes_the_open_year(was: Bracelet, now: Bracelet) -> Bool {
  closed = just_closed(was, now) else return true
  open = was.this_year else return false
  closed.giver == open.giver
    and closed.candidates == open.candidates
    and closed.clue == open.clue
    and now.this_year?.id != open.id
}

// A year is closed by everyone's guesses, or by a player who may hurry it.
pub fn is_closed_fairly(player: Str, time: Moment, was: Bracelet, now: Bracelet) -> Bool {
  closed = just_closed(was, now) else return true
  open = was.this_year else return false
  has_all_guesses = now.players.all(
    other => other == open.giver or closed.guesses.any(guess => guess.player == other)
  )
  open.has_clue() and (has_all_guesses or open.may_be_hurried(player, was.host, time))
}

// A year closes with at least one guess, and with at most one from each of its guessers.
pub fn counts_guesses_once(was: Bracelet, now: Bracelet) -> Bool {
  closed = just_closed(was, now) else return true
  guessers = closed.guesses.map(guess => guess.player)
  0 < guessers.size == Set.of(guessers).size and guessers.all(player => is_guesser(player, was))
}

pub fn keeps_past_years(was: Bracelet, now: Bracelet) -> Bool {
  was.past_years.size <= now.past_years.size <= was.past_years.size + 1
    and every i in 0..was.past_years.size { now.past_years[i] == was.past_years[i] }
}
