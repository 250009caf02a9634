// Proofs that someone who doesn't play a bracelet sees nothing of it, and is refused by each call
// in bracelet_calls.stet. These functions are only there to be proved, and never run.
import server/backend { Now, Tx, User }
import ./bracelet_calls { Call, reply, send }
import ./bracelets
import ./state { State }
import ./years

// They get the same refusal as from a server that has no bracelets at all.
pub fn id_tells_nothing(
  edit db: State,
  edit tx: Tx,
  user: User,
  now: Now,
  id: Text,
  call: Call,
) -> ProofOnly<Bool> fails nothing {
  claim result

  if db.bracelets.get(id) is some(saved) and saved.players.has(user.id) { return proof_only(true) }
  var empty = State {}
  prove empty.bracelets.row(id) is none

  // allow(lost-edit): only the reply matters
  expected = reply(() => send(edit empty, edit tx, user, now, id, call))
  actual = reply(() => send(edit db, edit tx, user, now, id, call))
  prove expected is :refused(_)
  prove actual is :refused(_)
  proof_only(actual is :refused(_) and identical(actual, expected))
}

// Nor does any of its rows show through a bracelet that they do play.
pub fn bracelets_stay_apart(
  edit db: State,
  user: User,
  now: Now,
  asked: Text,
  other: Text,
  player: Text,
  number: Int,
) -> ProofOnly<Bool> fails nothing {
  claim result

  if other == asked { return proof_only(true) }
  before = copy db
  db.bracelets.remove(other)
  db.targets.remove(other)
  db.wrapped_charms.remove(other)
  db.guesses.remove((other, player))
  db.stories.remove((other, number))
  with_it = (
    reply(() => bracelets.one(user, before, asked)),
    reply(() => years.current(user, before, now, asked)),
    reply(() => years.past(user, before, asked)),
  )
  without_it = (
    reply(() => bracelets.one(user, db, asked)),
    reply(() => years.current(user, db, now, asked)),
    reply(() => years.past(user, db, asked)),
  )
  proof_only(identical(with_it, without_it))
}
