// How a saved bracelet may change, from `was` to `now`. `State.rules` holds every change to these,
// whichever mutation made it. For a new bracelet, `was` is a blank one.
import /share/words { matches, mentions }
import ./bracelet { Bracelet }

pub fn keeps_charms(was: Bracelet, now: Bracelet) -> Bool {
  was.charms.size <= now.charms.size
    and every i in 0..was.charms.size { now.charms[i] == was.charms[i] }
}

pub fn new_charms_are_free(was: Bracelet, now: Bracelet) -> Bool {
  every i in was.charms.size..now.charms.size {
    (every earlier in 0..i { not matches(now.charms[earlier], now.charms[i]) })
      and (now.pool.all(thing => not mentions(thing, now.charms[i])))
  }
}

pub fn new_things_are_free(was: Bracelet, now: Bracelet) -> Bool {
  now.pool.all(thing => {
    was.pool.has(thing) or now.charms.all(charm => not mentions(thing, charm))
  })
}

// Only `player` may have come or gone.
pub fn keeps_hosts_choices(player: Str, was: Bracelet, now: Bracelet) -> Bool {
  now.title == was.title
    and now.host == was.host
    and now.pool == was.pool
    and now.invitation_code == was.invitation_code
    and was.players.all(other => other == player or now.players.has(other))
    and now.players.all(other => other == player or was.players.has(other))
}

pub fn only_seats(newcomer: Str, was: Bracelet, now: Bracelet) -> Bool {
  var seated = copy was
  seated.players.push(newcomer)
  now == seated
}
