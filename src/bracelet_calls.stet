// The calls that take a bracelet's id, as one list. It feeds two proofs: that a stranger is refused
// by each (strangers.stet), and that no refusal gives away a wrapped charm (secrecy.stet). The
// server doesn't use this file.
import calls { Edit }
import server/backend { Now, Tx, User }
import ../share/words { Word }
import ./anniversaries { Interval }
import ./bracelets
import ./game/year { Place }
import ./giving
import ./guessing
import ./players
import ./pools
import ./state { State, Story }
import ./stories
import ./years

// Add any new export that takes a bracelet's id here, with its other arguments. `giving.begin` and
// `giving.pass` aren't listed, since they draw a target first and only then reach the store.
pub type Call =
  | one
  | current
  | past
  | delete
  | choose(Interval?)
  | give_clue(Int, Text, List<Word>)
  | guess(Int, Place)
  | close(Int)
  | leave
  | remove_player(Text)
  | make_host(Text)
  | replace_link
  | add_things(Text)
  | remove_thing(Text)
  | correct_thing(Text, Text)
  | tell(Int, Edit<Story>)

// Makes the call as `user`, and keeps only whether it was refused.
pub fn send(edit db: State, edit tx: Tx, user: User, now: Now, id: Text, call: Call) {
  match call {
    :one => _ = bracelets.one(user, db, id)
    :current => _ = years.current(user, db, now, id)
    :past => _ = years.past(user, db, id)
    :delete => bracelets.delete(user, edit db, id)
    :choose(interval) => anniversaries.choose(user, edit db, id, interval)
    :give_clue(year_id, charm, clue) =>
      giving.give_clue(user, edit db, edit tx, id, year_id, charm, clue)
    :guess(year_id, place) => guessing.guess(user, edit db, id, year_id, place)
    :close(year_id) => guessing.close(user, edit db, edit tx, id, year_id)
    :leave => players.leave(user, edit db, id)
    :remove_player(player) => players.remove(user, edit db, edit tx, id, player)
    :make_host(player) => players.make_host(user, edit db, id, player)
    :replace_link => players.replace_link(user, edit db, edit tx, id)
    :add_things(things) => _ = pools.add(user, edit db, id, things)
    :remove_thing(thing) => pools.remove(user, edit db, id, thing)
    :correct_thing(thing, name) => pools.correct(user, edit db, id, thing, name)
    :tell(number, story) => _ = stories.tell(user, edit db, id, number, story)
  }
}

// The proofs compare these, since a refusal could give something away too.
pub type Reply<T, E> = given(T) | refused(E)

pub fn reply<T, E>(ask: fn() -> T fails E) -> Reply<T, E> {
  :given(ask() catch refusal { return :refused(refusal) })
}
