// The second half of a year: guessing, and closing the guessing.
import calls
import server/backend { Tx, User }
import server/private_rows { Private }
import ./access
import ./game/bracelet { Bracelet }
import ./game/year { Place }
import ./secrets
import ./state { State }

// A player can change their guess for as long as the year is open.
export mutation guess(user: User, edit db: State, id: Text, year_id: Int, place: Place) {
  // What they chose is saved, or else it has closed the year and is in the reveal.
  claim if succeeds {
    secrets.holds(db.guesses.row((id, user.id)), place)
      or (db.bracelets.row(id) is some(saved)
        and saved.this_year is none
        and saved.past_years.last() is some(closed)
        and closed.guesses.any(it => it.player == user.id and it.place == place))
  }

  bracelet = access.played(db, user, id)
  open = access.year_to_guess(user, bracelet, year_id)
  if not open.has_clue() { fail calls.invalid("Wait for the clue before you guess.") }
  db.guesses.put((id, user.id), Private(user.id, place))
  close_if_complete(edit db, id, bracelet)
}

export mutation close(user: User, edit db: State, edit tx: Tx, id: Text, year_id: Int) {
  claim if succeeds {
    (old db).bracelets.row(id) is some(was) and secrets.reveals_guesses(old db, db, id, was.players)
  }

  bracelet = access.played(db, user, id)
  open = access.year_to_hurry(user, bracelet, year_id, tx.now)
  if not open.has_clue() or db.guesses.count_under(id) == 0 {
    fail calls.invalid("Nobody has guessed yet.")
  }

  secrets.reveal_year(edit db, id, bracelet)
}

// If all the guessers have left, the year waits for a new one.
pub fn close_if_complete(edit db: State, id: Str, bracelet: Bracelet) {
  claim identical(db, old db) or secrets.reveals_guesses(old db, db, id, bracelet.players)

  open = bracelet.this_year else return
  if not open.has_clue() or db.guesses.count_under(id) == 0 { return }
  for player in bracelet.players {
    if player != open.giver and not db.guesses.has((id, player)) { return }
  }

  secrets.reveal_year(edit db, id, bracelet)
}
