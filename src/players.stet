// Joining a bracelet by its link, and leaving it.
import server/backend { Tx, User }
import ./access
import ./account
import ./bracelets
import ./game/bracelet { Bracelet }
import ./game/seating
import ./guessing
import ./state { State }
import ./valid_state { is_valid }

// `joined_id` is the bracelet's id, for someone who already plays it.
pub data Invitation { title: Text, host: Text, player_count: Int, joined_id: Text? }

export query invitation(user: User, db: State, code: Text) -> Invitation {
  claim if succeeds {
    any id: Text {
      db.bracelets.row(id) is some(saved)
        and saved.invitation_code == code
        and result == Invitation {
          title: saved.title,
          host: account.name_of(db, saved.host),
          player_count: saved.players.size,
          joined_id: if saved.players.has(user.id) { id } else { none },
        }
    }
  }

  (id, bracelet) = access.invited_to(db, code)
  Invitation {
    title: bracelet.title,
    host: account.name_of(db, bracelet.host),
    player_count: bracelet.players.size,
    joined_id: if access.plays(user, bracelet) { id } else { none },
  }
}

// Returns the bracelet's id.
export mutation join(user: User, edit db: State, code: Text) -> Text {
  claim if succeeds {
    (old db).bracelets.row(result)?.invitation_code == code and access.is_seated(db, user, result)
  }

  claim every id: Text {
    (old db).bracelets.row(id)?.invitation_code == code
      or identical(db.bracelets.row(id), (old db).bracelets.row(id))
  }

  var (id, bracelet) = access.invited_to(db, code)
  if access.plays(user, bracelet) { return id }
  bracelets.check_room_for_another(db, user)
  seating.add(edit bracelet, user.id)
  db.bracelets.put(id, bracelet)
  id
}

export mutation leave(user: User, edit db: State, id: Text) {
  unseat(edit db, id, access.played(db, user, id), user.id)
}

// This also replaces the link, or they could come straight back.
export mutation remove(user: User, edit db: State, edit tx: Tx, id: Text, player: Text) {
  var bracelet = access.hosted(db, user, id)
  bracelet.invitation_code = tx.new_id()
  unseat(edit db, id, bracelet, player)
}

fn unseat(edit db: State, id: Str, take bracelet: Bracelet, player: Str) {
  spec was_saved = db.bracelets.row(id) is some(saved)
    and saved.this_year == bracelet.this_year
    and saved.players == bracelet.players
  seating.remove(edit bracelet, player)

  // A year can go on without its giver, but only once it has a clue.
  if bracelet.this_year is some(open) and open.giver == player and not open.has_clue() {
    bracelet.this_year = none
    db.targets.remove(id)
  }

  db.guesses.remove((id, player))
  db.bracelets.put(id, bracelet)

  // This splits the proof that the tables agree in two: the leaving, and then the closing.
  prove if is_valid(old db) and was_saved { is_valid(db) }
  guessing.close_if_complete(edit db, id, bracelet)
}

export mutation make_host(user: User, edit db: State, id: Text, player: Text) {
  var bracelet = access.hosted(db, user, id)
  seating.make_host(edit bracelet, player)
  db.bracelets.put(id, bracelet)
}

export mutation replace_link(user: User, edit db: State, edit tx: Tx, id: Text) {
  var bracelet = access.hosted(db, user, id)
  bracelet.invitation_code = tx.new_id()
  db.bracelets.put(id, bracelet)
}
