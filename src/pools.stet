// The host's changes to a pool.
import server/backend { User }
import ./access
import ./game/pool
import ./state { State }

// `things` has one on each line. This returns how many the pool didn't have yet.
export mutation add(user: User, edit db: State, id: Text, things: Text) -> Int {
  var bracelet = access.hosted(db, user, id)
  added = pool.add(edit bracelet, things)
  db.bracelets.put(id, bracelet)
  added
}

export mutation remove(user: User, edit db: State, id: Text, thing: Text) {
  var bracelet = access.hosted(db, user, id)
  pool.remove(edit bracelet, thing)
  db.bracelets.put(id, bracelet)
}

// `thing` is the name that the host saw, and `name` is what they typed in its place.
export mutation correct(user: User, edit db: State, id: Text, thing: Text, name: Text) {
  var bracelet = access.hosted(db, user, id)
  pool.correct(edit bracelet, thing, name)
  db.bracelets.put(id, bracelet)
}
