// Listing, opening, starting and deleting bracelets.
import calls
import server/backend { Tx, User }
import ../share/limits { max_bracelets, max_years }
import ../share/words { Thing, Word }
import ./access
import ./account
import ./game/anniversary { Interval }
import ./game/bracelet { Bracelet }
import ./game/repeats
import ./secrets
import ./state { State }
import ./valid_state { is_valid }

pub type Title = bracelet.Title

// What a bracelet is waiting for, from one player's side.
pub type Status =
  | needs_players
  | between_years
  | your_clue
  | their_clue
  | your_guess
  | their_guesses
  | full

// A wrapped charm, which comes after the others. Only its giver is sent its word.
pub data Parcel { word: Word? }

// Every player is sent a parcel just while a charm is wrapped, and its giver's has the word.
spec fn shows_parcel(db: State, user: User, id: Str, shown: Parcel?) -> Bool {
  giver = db.bracelets.row(id)?.wrapped_by() else return shown is none
  parcel = shown else return false
  if giver != user.id { return parcel.word is none }
  parcel.word is some(word) and secrets.holds(db.wrapped_charms.row(id), word)
}

fn parcel_for(user: User, db: State, id: Str) -> Parcel? {
  wrapped = try db.wrapped_charms.get(id)
  Parcel { word: secrets.own(user, wrapped) }
}

pub data Summary {
  key id: Text,
  title: Text,
  players: List<Text>,
  charms: List<Word>,
  parcel: Parcel?,
  status: Status,
}

export query mine(user: User, db: State) -> List<Summary> {
  claim succeeds and every summary in result {
    db.bracelets.row(summary.id) is some(saved)
      and saved.players.has(user.id)
      and summary.title == saved.title
      and summary.charms == saved.charms
  }

  claim if succeeds and is_valid(db) {
    every summary in result { shows_parcel(db, user, summary.id, summary.parcel) }
  }

  access.own_bracelets(db, user).map(((id, saved)) => Summary {
    id,
    title: saved.title,
    players: saved.players.map(player => account.name_of(db, player)),
    charms: saved.charms,
    parcel: parcel_for(user, db, id),
    status: status_for(user.id, saved, has_guessed: db.guesses.has((id, user.id))),
  })
}

fn status_for(player: Str, saved: Bracelet, has_guessed: Bool) -> Status {
  match saved.this_year {
    none if saved.past_years.size >= max_years => :full
    none if saved.players.size < 2 => :needs_players
    none => :between_years
    some(open) if not open.has_clue() => if open.giver == player { :your_clue } else { :their_clue }
    some(open) => if open.giver == player or has_guessed { :their_guesses } else { :your_guess }
  }
}

pub data Player { key id: Text, name: Text, is_host: Bool, is_you: Bool }

// A bracelet as one of its players sees it.
pub data Game {
  id: Text,
  title: Text,
  is_host: Bool,
  invitation_code: Text?,
  players: List<Player>,  // The next to give comes first.
  pool: List<Thing>,
  charms: List<Word>,
  parcel: Parcel?,
  anniversary_interval: Interval?,
  next_anniversary: Int?,
}

export query one(user: User, db: State, id: Text) -> Game {
  claim succeeds == access.is_seated(db, user, id)
  claim if succeeds and result.invitation_code is not none { db.bracelets.row(id)?.host == user.id }
  claim if succeeds and is_valid(db) { shows_parcel(db, user, id, result.parcel) }

  saved = access.played(db, user, id)
  Game {
    id,
    title: saved.title,
    is_host: access.hosts(user, saved),
    invitation_code: access.invitation_code(user, saved),
    players: saved.players.map(player => Player {
      id: player,
      name: account.name_of(db, player),
      is_host: player == saved.host,
      is_you: player == user.id,
    }),
    pool: saved.pool,
    charms: saved.charms,
    parcel: parcel_for(user, db, id),
    anniversary_interval: saved.anniversary_interval,
    next_anniversary: anniversary.next_due(saved),
  }
}

pub data Started { id: Text, repeats_notice: Text? }

// `things` is the pool, with one on each line.
export mutation start(
  user: User,
  edit db: State,
  edit tx: Tx,
  title: Title,
  charms: List<Text>,
  things: Text,
  anniversary_interval: Interval? = none,
) -> Started {
  check_room_for_another(db, user)
  var started = bracelet.start(title, user.id, charms, things)
  started.bracelet.anniversary_interval = anniversary_interval
  started.bracelet.invitation_code = tx.new_id()
  id = tx.new_id()
  db.bracelets.insert(id, take started.bracelet)
  Started { id, repeats_notice: repeats.notice_of(started.skipped) }
}

pub fn check_room_for_another(db: State, user: User) {
  if db.bracelets.count_by(it => it.player, user.id) >= max_bracelets {
    fail calls.invalid("You already play {max_bracelets} bracelets. Leave or delete one first.")
  }
}

export mutation delete(user: User, edit db: State, id: Text) {
  saved = access.hosted(db, user, id)
  for player in saved.players { db.guesses.remove((id, player)) }
  for number in 1..=saved.past_years.size { db.stories.remove((id, number)) }
  db.targets.remove(id)
  db.wrapped_charms.remove(id)
  db.bracelets.remove(id)
}
