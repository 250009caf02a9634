// Proofs that no query about the game gives away a secret, and that no refusal of a call in
// bracelet_calls.stet gives away a wrapped charm. Each changes a secret, and compares the replies
// from before and after. These functions are only there to be proved, and never run.
import server/backend { Now, Tx, User }
import server/private_rows { Private }
import ../share/words { Word }
import ./bracelet_calls { Call, reply, send }
import ./bracelets
import ./game/year { Place }
import ./players
import ./state { State }
import ./years

pub fn keeps_target(
  edit db: State,
  user: User,
  now: Now,
  asked: Text,
  id: Text,
  other: Place,
) -> ProofOnly<Bool> fails nothing {
  claim result

  target = db.targets.get(id) else return proof_only(true)
  if target.owner == user.id { return proof_only(true) }
  before = copy db
  db.targets.put(id, Private(target.owner, other))
  look_alike(before, db, user, now, asked)
}

pub fn keeps_guess(
  edit db: State,
  user: User,
  now: Now,
  asked: Text,
  key: (Text, Text),
  other: Place,
) -> ProofOnly<Bool> fails nothing {
  claim result

  guess = db.guesses.get(key) else return proof_only(true)
  if guess.owner == user.id { return proof_only(true) }
  before = copy db
  db.guesses.put(key, Private(guess.owner, other))
  look_alike(before, db, user, now, asked)
}

pub fn keeps_wrapped_charm(
  edit db: State,
  user: User,
  now: Now,
  asked: Text,
  id: Text,
  other: Word,
) -> ProofOnly<Bool> fails nothing {
  claim result

  wrapped = db.wrapped_charms.get(id) else return proof_only(true)
  if wrapped.owner == user.id { return proof_only(true) }
  before = copy db
  db.wrapped_charms.put(id, Private(wrapped.owner, other))
  look_alike(before, db, user, now, asked)
}

// Whether a move is refused, and in which words, doesn't depend on a wrapped charm either.
pub fn refusals_keep_wrapped_charm(
  edit db: State,
  edit tx: Tx,
  user: User,
  now: Now,
  id: Text,
  call: Call,
  other: Word,
) -> ProofOnly<Bool> fails nothing {
  claim result

  wrapped = db.wrapped_charms.get(id) else return proof_only(true)
  var before = copy db
  db.wrapped_charms.put(id, Private(wrapped.owner, other))

  // allow(lost-edit): only the reply matters
  with_first = reply(() => send(edit before, edit tx, user, now, id, call))
  with_other = reply(() => send(edit db, edit tx, user, now, id, call))

  // The proof only finds its way a few moves at a time.
  prove if call is :one | :current | :past { identical(with_first, with_other) }
  prove if call is :delete | :choose(_) | :make_host(_) | :replace_link {
    identical(with_first, with_other)
  }

  prove if call is :give_clue(_, _, _) { identical(with_first, with_other) }
  prove if call is :guess(_, _) | :close(_) { identical(with_first, with_other) }
  prove if call is :leave | :remove_player(_) { identical(with_first, with_other) }
  prove if call is :add_things(_) { identical(with_first, with_other) }
  prove if call is :remove_thing(_) { identical(with_first, with_other) }
  prove if call is :correct_thing(_, _) { identical(with_first, with_other) }
  prove if call is :tell(_, _) { identical(with_first, with_other) }
  proof_only(identical(with_first, with_other))
}

// Add any new query about the game here.
fn look_alike(a: State, b: State, user: User, now: Now, asked: Text) -> ProofOnly<Bool> {
  from_a = (
    reply(() => bracelets.mine(user, a)),
    reply(() => bracelets.one(user, a, asked)),
    reply(() => players.invitation(user, a, asked)),
    reply(() => years.current(user, a, now, asked)),
    reply(() => years.past(user, a, asked)),
  )
  from_b = (
    reply(() => bracelets.mine(user, b)),
    reply(() => bracelets.one(user, b, asked)),
    reply(() => players.invitation(user, b, asked)),
    reply(() => years.current(user, b, now, asked)),
    reply(() => years.past(user, b, asked)),
  )
  proof_only(identical(from_a, from_b))
}
