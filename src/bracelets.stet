// Starting a bracelet, and listing one's own.
import calls
import server/backend { Tx, User }
import ../share/limits { max_bracelets }
import ./access
import ./game/bracelet { Bracelet, Title }
import ./state { State }

pub data Summary { key id: Text, title: Text }

export query mine(user: User, db: State) -> List<Summary> {
  access.own_bracelets(db, user).map(((id, bracelet)) => Summary { id, title: bracelet.title })
}

export mutation start(user: User, edit db: State, edit tx: Tx, title: Title) -> Text {
  if db.bracelets.count_by(it => it.player, user.id) >= max_bracelets {
    fail calls.invalid("You already play {max_bracelets} bracelets. Leave or delete one first.")
  }

  id = tx.new_id()
  db.bracelets.insert(id, Bracelet { title, host: user.id, players: [user.id] })
  id
}
