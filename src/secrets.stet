// An open year's target, guesses and wrapped charm. Apart from `State.rules`, only `own` and
// `reveal_year` can look inside one, as main.stet claims.
import server/backend { User }
import server/private_rows { Private }
import ./game/bracelet { Bracelet }
import ./game/year { Guess, Place }
import ./state { State }
import ./valid_state { is_valid }

// Returns none if the secret is someone else's.
pub fn own<T: Copy>(user: User, stored: Private<T>?) -> T? {
  claim if result is not none { stored is some(row) and row.owner == user.id }

  secret = try stored
  secret.read(private_rows.read_as(user.id))
}

pub spec fn holds<T: Equal>(stored: Private<T>?, value: T) -> Bool {
  stored is some(secret) and secret.read(private_rows.read_as(secret.owner)) == value
}

// The year is over, and has just the guesses that these players had saved.
pub spec fn reveals_guesses(before: State, after: State, id: Str, players: [Text]) -> Bool {
  saved = after.bracelets.row(id) else return false
  closed = saved.past_years.last() else return false
  saved.this_year is none
    and (every guess in closed.guesses {
      holds(before.guesses.row((id, guess.player)), guess.place)
    })
    and (every player in players {
      if before.guesses.has((id, player)) { closed.guesses.any(it => it.player == player) }
    })
}

// Closes the year, and moves its secrets onto the bracelet, where every player sees them.
pub fn reveal_year(edit db: State, id: Str, take bracelet: Bracelet) {
  claim reveals_guesses(old db, db, id, bracelet.players)
  claim if is_valid(old db) and identical((old db).bracelets.row(id), some(bracelet)) {
    is_valid(db)
  }

  var guesses = List<Guess>()
  for done, player in bracelet.players {
    invariant every earlier in bracelet.players[..done] {
      if db.guesses.has((id, earlier)) { guesses.any(it => it.player == earlier) }
    }

    guess = db.guesses.get((id, player)) else continue
    place = guess.read(private_rows.read_as(guess.owner)) else panic("an owner can read their row")
    guesses.push(Guess { player, place })
  }

  dealt = db.targets.get(id) else panic("an open year has a target")
  target = dealt.read(private_rows.read_as(dealt.owner)) else panic("an owner can read their row")
  if bracelet.wrapped_by() is not none {
    wrapped = db.wrapped_charms.get(id) else panic("an anniversary's clue has a wrapped charm")
    charm =
      wrapped.read(private_rows.read_as(wrapped.owner)) else panic("an owner can read their row")
    bracelet.add_charm(charm) catch _ { panic("nothing is added while a charm is wrapped") }
    db.wrapped_charms.remove(id)
  }

  year.close(edit bracelet, target, guesses)
  for player in bracelet.players { db.guesses.remove((id, player)) }
  db.targets.remove(id)
  db.bracelets.put(id, bracelet)
}
