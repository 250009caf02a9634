// The host's changes to a pool.
import server/backend { User }
import ./access
import ./game/bracelet { Bracelet }
import ./game/pool
import ./game/repeats
import ./state { State }

// `count` is how many things the pool didn't have yet.
pub data Added { count: Int, repeats_notice: Text? }

// `things` has one on each line.
export mutation add(user: User, edit db: State, id: Text, things: Text) -> Added {
  var bracelet = access.hosted(db, user, id)
  added = add_to(edit bracelet, things)
  db.bracelets.put(id, bracelet)
  added
}

fn add_to(edit bracelet: Bracelet, things: Str) -> Added {
  size_before = bracelet.pool.size
  skipped = pool.add(edit bracelet, things)
  Added { count: bracelet.pool.size - size_before, repeats_notice: repeats.notice_of(skipped) }
}

export mutation remove(user: User, edit db: State, id: Text, thing: Text) {
  var bracelet = access.hosted(db, user, id)
  pool.remove(edit bracelet, thing)
  db.bracelets.put(id, bracelet)
}

// `thing` is the name that the host saw, and `name` is what they typed in its place.
export mutation correct(user: User, edit db: State, id: Text, thing: Text, name: Text) {
  var bracelet = access.hosted(db, user, id)
  pool.correct(edit bracelet, thing, name)
  db.bracelets.put(id, bracelet)
}
