// Starting a bracelet, and listing one's own.
import calls
import server/backend { Tx, User }
import ../share/limits { max_bracelets }
import ./access
import ./game/bracelet { Title }
import ./state { State }

pub data Summary { key id: Text, title: Text }

export query mine(user: User, db: State) -> List<Summary> {
  access.own_bracelets(db, user).map(((id, saved)) => Summary { id, title: saved.title })
}

// `things` is the pool, with one on each line. This returns the new id.
export mutation start(
  user: User,
  edit db: State,
  edit tx: Tx,
  title: Title,
  charms: List<Text>,
  things: Text,
) -> Text {
  if db.bracelets.count_by(it => it.player, user.id) >= max_bracelets {
    fail calls.invalid("You already play {max_bracelets} bracelets. Leave or delete one first.")
  }

  id = tx.new_id()
  db.bracelets.insert(id, bracelet.start(title, user.id, charms, things))
  id
}
