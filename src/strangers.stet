// Proofs that a bracelet's id is no use to someone who doesn't play it. Nothing calls these. Each
// compares their replies with those of a server that has no bracelets at all.
import calls { Edit }
import server/backend { Now, Tx, User }
import ../share/words { Word }
import ./bracelets
import ./game/year { Place }
import ./giving
import ./guessing
import ./players
import ./pools
import ./secrecy { reply }
import ./state { State, Story }
import ./stories
import ./years

// Add any new export that takes a bracelet's id here, with its other arguments.
pub type Call =
  | one
  | current
  | past
  | delete
  | give_clue(Int, Text, List<Word>)
  | guess(Int, Place)
  | close(Int)
  | leave
  | remove_player(Text)
  | make_host(Text)
  | replace_link
  | add_things(Text)
  | remove_thing(Text)
  | tell(Int, Edit<Story>)

pub fn id_tells_nothing(
  edit db: State,
  edit tx: Tx,
  user: User,
  now: Now,
  id: Text,
  call: Call,
) -> ProofOnly<Bool> fails nothing {
  claim result

  if db.bracelets.get(id) is some(saved) and saved.players.has(user.id) { return proof_only(true) }
  var empty = State {}
  // allow(lost-edit): only the reply matters
  expected = reply(() => send(edit empty, edit tx, user, now, id, call))
  actual = reply(() => send(edit db, edit tx, user, now, id, call))
  proof_only(actual is :refused(_) and identical(actual, expected))
}

fn send(edit db: State, edit tx: Tx, user: User, now: Now, id: Text, call: Call) {
  match call {
    :one => _ = bracelets.one(user, db, id)
    :current => _ = years.current(user, db, now, id)
    :past => _ = years.past(user, db, id)
    :delete => bracelets.delete(user, edit db, id)
    :give_clue(year_id, charm, clue) =>
      giving.give_clue(user, edit db, edit tx, id, year_id, charm, clue)
    :guess(year_id, place) => guessing.guess(user, edit db, id, year_id, place)
    :close(year_id) => guessing.close(user, edit db, edit tx, id, year_id)
    :leave => players.leave(user, edit db, id)
    :remove_player(player) => players.remove(user, edit db, edit tx, id, player)
    :make_host(player) => players.make_host(user, edit db, id, player)
    :replace_link => players.replace_link(user, edit db, edit tx, id)
    :add_things(things) => _ = pools.add(user, edit db, id, things)
    :remove_thing(thing) => pools.remove(user, edit db, id, thing)
    :tell(number, story) => _ = stories.tell(user, edit db, id, number, story)
  }
}
