// A year's course: it's dealt, it gets its clue, and it's closed. While it's open, its target, its
// guesses and any wrapped charm are in tables of their own.
import calls
import random
import sha256
import /share/limits { candidate_count, max_clue_size, max_years, patience, returning_count }
import /share/words { Thing, Word }
import ./anniversary
import ./bracelet { Bracelet, read_charm }

pub type Candidates = List<Thing> where it.size == candidate_count

// A position among a year's candidates.
pub type Place = Int where 0 <= it < candidate_count

pub data Year {
  id: Int,  // A year that's passed on gets a new id, so a screen that's behind can't play it.
  giver: Text,
  candidates: Candidates,
  clue: List<Word> = [],
  waiting_since: Moment,  // When it was dealt, and then when its clue was given.
  is_anniversary: Bool = false,
}

pub data Guess { player: Text, place: Place }

pub data PastYear {
  giver: Text,
  candidates: Candidates,
  clue: List<Word>,
  target: Place,
  guesses: List<Guess>,
  is_anniversary: Bool = false,
}

pub fn Year.has_clue(self) -> Bool { not @clue.is_empty() }

// Whether `player` may pass the turn on or close the guessing. In the end anyone may, so that
// nobody's absence can stop a game.
pub fn Year.may_be_hurried(self, player: Str, host: Str, now: Moment) -> Bool {
  // The rules call this too, so they wouldn't notice a slip in it.
  claim if now < @waiting_since + 24h {
    result == (player == @giver or player == host)
  } else {
    result
  }

  player == @giver or player == host or now >= @waiting_since + patience
}

// Opens a year for the first player in line, who goes to the back. A giver whose turn is being
// passed on is skipped, since they're first again if everyone ahead of them has left.
pub fn deal(edit bracelet: Bracelet, seed: Str, now: Moment, passed: Year? = none) -> Year {
  if bracelet.this_year is not none { fail calls.invalid("This year has already begun.") }
  if bracelet.past_years.size >= max_years { fail calls.invalid("This bracelet is full.") }
  if bracelet.players.size < 2 {
    fail calls.invalid("It takes two to play. Invite a friend first.")
  }

  next = bracelet.players.find_where(player => player != passed?.giver)
    else panic("nobody has two seats")
  bracelet.deal_count += 1
  id = bracelet.deal_count
  is_anniversary = passed?.is_anniversary else anniversary.is_due(bracelet)
  candidates = draw_candidates(bracelet, "{seed} {id}", is_anniversary)
  giver = bracelet.players.remove(next)
  bracelet.players.push(giver)
  year = Year { id, giver, candidates, waiting_since: now, is_anniversary }
  bracelet.this_year = year
  year
}

// Draws among the things that have been the target least often, after an anniversary's old targets.
// Everyone sees the result, so the seed needn't be secret. The target is drawn separately.
fn draw_candidates(bracelet: Bracelet, seed: Str, is_anniversary: Bool) -> Candidates {
  var dice = random.new(sha256.sha256(seed).load_le64(0)), things = copy bracelet.pool
  dice.shuffle(edit things)
  targets = List.filled_by(bracelet.past_years.size, i => bracelet.target_now(i))
  var returning = things.filter(thing => is_anniversary and targets.has(thing))
  returning.truncate(returning_count)
  things.sort_by(thing => if returning.has(thing) { -1 } else { targets.count(it => it == thing) })
  things.truncate(candidate_count)
  if is_anniversary { dice.shuffle(edit things) }
  Candidates.of(things) else panic("a pool always has enough things")
}

// The new charm and the clue come together, so a year can't have one without the other. An
// anniversary's charm stays off the bracelet for now, and is returned to be wrapped.
pub fn give_clue(edit bracelet: Bracelet, new_charm: Str, clue: [Word], now: Moment) -> Word? {
  claim if succeeds {
    every word in clue { bracelet.charms.has(word) }
  }

  claim if succeeds {
    (result is not none) == (old bracelet.this_year?.is_anniversary == true)
  }

  claim if succeeds {
    bracelet.charms.size == old bracelet.charms.size + if result is none { 1 } else { 0 }
  }

  claim if succeeds { bracelet.this_year is some(open) and open.clue == clue }

  var year = copy bracelet.this_year else fail calls.invalid("This year hasn't begun.")
  if year.has_clue() {
    fail calls.invalid("This year already has its charm and its clue.")
  }

  charm = read_charm(new_charm)
  if year.is_anniversary {
    bracelet.check_new_charm(charm)
    if clue.has(charm) {
      fail calls.invalid("“{charm}” will be wrapped, so it can't be jingled this year.")
    }
  } else {
    bracelet.add_charm(charm)
  }

  check_clue(clue, bracelet.charms)
  year.clue = clue
  year.waiting_since = now
  bracelet.this_year = year
  if year.is_anniversary { charm } else { none }
}

fn check_clue(clue: [Word], charms: [Word]) {
  claim succeeds
    == (1 <= clue.size <= 3
      and every i in 0..clue.size { charms.has(clue[i]) and not clue[..i].has(clue[i]) })

  if not (1 <= clue.size <= max_clue_size) {
    fail calls.invalid("Jingle from 1 to {max_clue_size} charms.")
  }

  for i, word in clue {
    if not charms.has(word) { fail calls.invalid("“{word}” isn't on the bracelet.") }
    if clue[..i].has(word) { fail calls.invalid("A clue can only use “{word}” once.") }
  }
}

pub fn close(edit bracelet: Bracelet, target: Place, take guesses: List<Guess>) {
  Year { giver, candidates, clue, is_anniversary, .. } =
    bracelet.this_year.take() else panic("no year is open")
  bracelet.past_years.push(PastYear { giver, candidates, clue, target, guesses, is_anniversary })
}
