// Who plays a bracelet.
import calls
import /share/limits { max_players }
import ./bracelet { Bracelet }

// A newcomer gives after everyone who's already there.
pub fn add(edit bracelet: Bracelet, player: Str) {
  if bracelet.players.size >= max_players {
    fail calls.invalid("This bracelet already has {max_players} players.")
  }

  bracelet.players.push(player)
}

pub fn remove(edit bracelet: Bracelet, player: Str) {
  claim every other in old bracelet.players { other == player or bracelet.players.has(other) }

  if player == bracelet.host {
    fail calls.invalid("Make someone else the host before you leave.")
  }

  bracelet.players.retain(other => other != player)
}

pub fn make_host(edit bracelet: Bracelet, player: Str) {
  if not bracelet.players.has(player) { fail calls.invalid("They no longer play this bracelet.") }
  bracelet.host = player
}
