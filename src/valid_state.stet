// How the tables agree with one another. `State.invariants` guards this at each change and tests it
// of the saved rows at a start, and `State.rules` proves that no mutation breaks it.
import ./game/rules { is_guesser }
import ./state { State }

pub spec fn is_valid(db: State) -> Bool {
  targets_have_years(db)
    and years_have_targets(db)
    and guesses_have_guessers(db)
    and wrapped_charms_have_clues(db)
    and clues_have_wrapped_charms(db)
}

pub proof fn new_state_is_valid() { claim is_valid(State {}) }

spec fn targets_have_years(db: State) -> Bool {
  every id: Text {
    if db.targets.row(id) is some(target) { db.bracelets.row(id)?.this_year?.giver == target.owner }
  }
}

spec fn years_have_targets(db: State) -> Bool {
  every id: Text {
    if db.bracelets.row(id) is some(saved) { db.targets.row(id)?.owner == saved.this_year?.giver }
  }
}

spec fn guesses_have_guessers(db: State) -> Bool {
  every key: (Text, Text) {
    if db.guesses.row(key) is some(guess) {
      guess.owner == key.1 and db.bracelets.row(key.0) is some(saved) and is_guesser(key.1, saved)
    }
  }
}

spec fn wrapped_charms_have_clues(db: State) -> Bool {
  every id: Text {
    if db.wrapped_charms.row(id) is some(wrapped) {
      db.bracelets.row(id)?.wrapped_by() == wrapped.owner
    }
  }
}

spec fn clues_have_wrapped_charms(db: State) -> Bool {
  every id: Text {
    if db.bracelets.row(id) is some(saved) {
      db.wrapped_charms.row(id)?.owner == saved.wrapped_by()
    }
  }
}
