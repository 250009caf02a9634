// Proofs that no query about the game gives away a secret. Nothing calls these. Each runs the
// queries, changes a secret that's someone else's, and runs them again.
import server/backend { Now, User }
import server/private_rows { Private }
import ./bracelets
import ./game/year { Place }
import ./players
import ./state { State }
import ./years

pub fn keeps_target(
  edit db: State,
  user: User,
  now: Now,
  asked: Text,
  id: Text,
  other: Place,
) -> ProofOnly<Bool> fails nothing {
  claim result

  target = db.targets.get(id) else return proof_only(true)
  if target.owner == user.id { return proof_only(true) }
  before = copy db
  db.targets.put(id, Private(target.owner, other))
  look_alike(before, db, user, now, asked)
}

pub fn keeps_guess(
  edit db: State,
  user: User,
  now: Now,
  asked: Text,
  key: (Text, Text),
  other: Place,
) -> ProofOnly<Bool> fails nothing {
  claim result

  guess = db.guesses.get(key) else return proof_only(true)
  if guess.owner == user.id { return proof_only(true) }
  before = copy db
  db.guesses.put(key, Private(guess.owner, other))
  look_alike(before, db, user, now, asked)
}

// Add any new query about the game here.
fn look_alike(a: State, b: State, user: User, now: Now, asked: Text) -> ProofOnly<Bool> {
  from_a = (
    reply(() => bracelets.mine(user, a)),
    reply(() => bracelets.one(user, a, asked)),
    reply(() => players.invitation(user, a, asked)),
    reply(() => years.current(user, a, now, asked)),
    reply(() => years.past(user, a, asked)),
  )
  from_b = (
    reply(() => bracelets.mine(user, b)),
    reply(() => bracelets.one(user, b, asked)),
    reply(() => players.invitation(user, b, asked)),
    reply(() => years.current(user, b, now, asked)),
    reply(() => years.past(user, b, asked)),
  )
  proof_only(identical(from_a, from_b))
}

// A refusal could give a secret away too.
pub type Reply<T, E> = given(T) | refused(E)

pub fn reply<T, E>(ask: fn() -> T fails E) -> Reply<T, E> {
  :given(ask() catch refusal { return :refused(refusal) })
}
