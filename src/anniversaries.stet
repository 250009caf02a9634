// The host's choice of how often anniversaries come.
import server/backend { User }
import ./access
import ./game/anniversary
import ./state { State }

pub type Interval = anniversary.Interval

// A year that has already begun stays what it was.
export mutation choose(user: User, edit db: State, id: Text, interval: Interval?) {
  var bracelet = access.hosted(db, user, id)
  bracelet.anniversary_interval = interval
  db.bracelets.put(id, bracelet)
}
