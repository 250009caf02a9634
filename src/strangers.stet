// Proofs that someone who doesn't play a bracelet sees nothing of it. Nothing calls these.
import calls { Edit }
import server/backend { Now, Tx, User }
import ../share/words { Word }
import ./anniversaries { Interval }
import ./bracelets
import ./game/year { Place }
import ./giving
import ./guessing
import ./players
import ./pools
import ./secrecy { reply }
import ./state { State, Story }
import ./stories
import ./years

// Add any new export that takes a bracelet's id here, with its other arguments.
pub type Call =
  | one
  | current
  | past
  | delete
  | choose(Interval?)
  | give_clue(Int, Text, List<Word>)
  | guess(Int, Place)
  | close(Int)
  | leave
  | remove_player(Text)
  | make_host(Text)
  | replace_link
  | add_things(Text)
  | remove_thing(Text)
  | correct_thing(Text, Text)
  | tell(Int, Edit<Story>)

// They get the same refusal as from a server that has no bracelets at all.
pub fn id_tells_nothing(
  edit db: State,
  edit tx: Tx,
  user: User,
  now: Now,
  id: Text,
  call: Call,
) -> ProofOnly<Bool> fails nothing {
  claim result

  if db.bracelets.get(id) is some(saved) and saved.players.has(user.id) { return proof_only(true) }
  var empty = State {}
  prove empty.bracelets.row(id) is none

  // allow(lost-edit): only the reply matters
  expected = reply(() => send(edit empty, edit tx, user, now, id, call))
  actual = reply(() => send(edit db, edit tx, user, now, id, call))
  prove expected is :refused(_)
  prove actual is :refused(_)
  proof_only(actual is :refused(_) and identical(actual, expected))
}

pub fn send(edit db: State, edit tx: Tx, user: User, now: Now, id: Text, call: Call) {
  match call {
    :one => _ = bracelets.one(user, db, id)
    :current => _ = years.current(user, db, now, id)
    :past => _ = years.past(user, db, id)
    :delete => bracelets.delete(user, edit db, id)
    :choose(interval) => anniversaries.choose(user, edit db, id, interval)
    :give_clue(year_id, charm, clue) =>
      giving.give_clue(user, edit db, edit tx, id, year_id, charm, clue)
    :guess(year_id, place) => guessing.guess(user, edit db, id, year_id, place)
    :close(year_id) => guessing.close(user, edit db, edit tx, id, year_id)
    :leave => players.leave(user, edit db, id)
    :remove_player(player) => players.remove(user, edit db, edit tx, id, player)
    :make_host(player) => players.make_host(user, edit db, id, player)
    :replace_link => players.replace_link(user, edit db, edit tx, id)
    :add_things(things) => _ = pools.add(user, edit db, id, things)
    :remove_thing(thing) => pools.remove(user, edit db, id, thing)
    :correct_thing(thing, name) => pools.correct(user, edit db, id, thing, name)
    :tell(number, story) => _ = stories.tell(user, edit db, id, number, story)
  }
}

// Nor does any of its rows show through a bracelet that they do play.
pub fn bracelets_stay_apart(
  edit db: State,
  user: User,
  now: Now,
  asked: Text,
  other: Text,
  player: Text,
  number: Int,
) -> ProofOnly<Bool> fails nothing {
  claim result

  if other == asked { return proof_only(true) }
  before = copy db
  db.bracelets.remove(other)
  db.targets.remove(other)
  db.wrapped_charms.remove(other)
  db.guesses.remove((other, player))
  db.stories.remove((other, number))
  with_it = (
    reply(() => bracelets.one(user, before, asked)),
    reply(() => years.current(user, before, now, asked)),
    reply(() => years.past(user, before, asked)),
  )
  without_it = (
    reply(() => bracelets.one(user, db, asked)),
    reply(() => years.current(user, db, now, asked)),
    reply(() => years.past(user, db, asked)),
  )
  proof_only(identical(with_it, without_it))
}
