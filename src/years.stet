// What the players see of the open year, and of those that are over.
import server/backend { Now, User }
import ../share/limits { first_charm_count }
import ../share/words { Thing, Word }
import ./access
import ./account { name_of }
import ./game/year { Candidates, PastYear }
import ./secrets
import ./state { State, Story }
import ./valid_state { is_valid }

pub type Place = year.Place

pub data Guesser { key id: Text, name: Text, has_guessed: Bool }

pub data ThisYear {
  id: Int,
  number: Int,
  is_anniversary: Bool,
  giver: Text,
  is_giver: Bool,
  candidates: Candidates,
  clue: List<Word>,
  new_charm: Word?,  // This is none before the clue, and while it's wrapped.
  guessers: List<Guesser>,
  target: Place?,  // This is none for all but the giver.
  own_guess: Place?,
  may_hurry: Bool,
}

// Returns none between years.
export query current(user: User, db: State, now: Now, id: Text) -> ThisYear? {
  claim succeeds == access.is_seated(db, user, id)
  claim if succeeds and db.bracelets.row(id)?.this_year is some(dealt) {
    result is some(shown)
      and shown.candidates == dealt.candidates
      and shown.clue == dealt.clue
      and shown.is_anniversary == dealt.is_anniversary
  }

  // The giver sees the target that was dealt, and nobody else sees any.
  claim if succeeds and is_valid(db) and result is some(shown) {
    if db.bracelets.row(id)?.this_year?.giver == user.id {
      shown.target is some(place) and secrets.holds(db.targets.row(id), place)
    } else {
      shown.target is none
    }
  }

  bracelet = access.played(db, user, id)
  open = try bracelet.this_year
  guessers = bracelet.players.filter(player => player != open.giver)
  ThisYear {
    id: open.id,
    number: bracelet.past_years.size + 1,
    is_anniversary: open.is_anniversary,
    giver: name_of(db, open.giver),
    is_giver: open.giver == user.id,
    candidates: open.candidates,
    clue: open.clue,
    new_charm: if open.has_clue() and not open.is_anniversary {
      bracelet.charms.last()
    } else {
      none
    },
    guessers: guessers.map(player => Guesser {
      id: player,
      name: name_of(db, player),
      has_guessed: db.guesses.has((id, player)),
    }),
    target: secrets.own(user, db.targets.get(id)),
    own_guess: secrets.own(user, db.guesses.get((id, user.id))),
    may_hurry: access.may_hurry(user, bracelet, open, now),
  }
}

pub data NamedGuess { name: Text, place: Place }

pub data Memory {
  key number: Int,
  is_anniversary: Bool,
  giver: Text,
  new_charm: Word,
  candidates: Candidates,
  clue: List<Word>,
  target: Place,
  target_now: Thing,  // The target's name after any corrections. `candidates` are as played.
  guesses: List<NamedGuess>,
  story: Story,
  is_own: Bool,  // The user was its giver.
}

// What the page works out a charm's meanings and the score from.
spec fn recalls(memory: Memory, over: PastYear) -> Bool {
  memory.clue == over.clue
    and memory.candidates == over.candidates
    and memory.target == over.target
    and memory.is_anniversary == over.is_anniversary
    and memory.guesses.size == over.guesses.size
    and every i in 0..over.guesses.size { memory.guesses[i].place == over.guesses[i].place }
}

// The finished years, oldest first.
export query past(user: User, db: State, id: Text) -> List<Memory> {
  claim succeeds == access.is_seated(db, user, id)
  claim if succeeds {
    db.bracelets.row(id) is some(saved)
      and result.size == saved.past_years.size
      and every i in 0..result.size {
        result[i].number == i + 1
          and recalls(result[i], saved.past_years[i])
          and result[i].target_now
            == (saved.corrected_targets.get(i) else result[i].candidates[result[i].target])
      }
  }

  bracelet = access.played(db, user, id)
  List.filled_by(bracelet.past_years.size, i => {
    over = bracelet.past_years[i]
    Memory {
      number: i + 1,
      is_anniversary: over.is_anniversary,
      giver: name_of(db, over.giver),
      new_charm: bracelet.charms[first_charm_count + i],
      candidates: over.candidates,
      clue: over.clue,
      target: over.target,
      target_now: bracelet.target_now(i),
      guesses: over.guesses.map(it => NamedGuess { name: name_of(db, it.player), place: it.place }),
      story: db.stories.get((id, i + 1)) else "",
      is_own: over.giver == user.id,
    }
  })
}
