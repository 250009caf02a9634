// Who may see and do what. Queries and mutations get their rows from these functions, and don't
// test the user themselves.
import calls
import server/backend { User }
import ./game/bracelet { Bracelet }
import ./game/year { Year }
import ./state { State }

pub spec fn is_seated(db: State, user: User, id: Str) -> Bool {
  db.bracelets.row(id) is some(saved) and saved.players.has(user.id)
}

// The bracelets that the user plays, with their ids, newest first.
pub fn own_bracelets(db: State, user: User) -> List<(Text, Bracelet)> {
  claim every (id, bracelet) in result {
    identical(db.bracelets.row(id), some(bracelet)) and bracelet.players.has(user.id)
  }

  db.bracelets.all_with_key(it => it.player, user.id).reversed().to_list()
}

pub fn plays(user: User, bracelet: Bracelet) -> Bool { bracelet.players.has(user.id) }

// A stranger can't tell a bracelet that exists from one that doesn't.
pub fn played(db: State, user: User, id: Str) -> Bracelet {
  if db.bracelets.get(id) is some(bracelet) and plays(user, bracelet) { return bracelet }
  fail calls.not_found("That bracelet is gone, or you don't play it.")
}

pub fn hosts(user: User, bracelet: Bracelet) -> Bool { bracelet.host == user.id }

pub fn hosted(db: State, user: User, id: Str) -> Bracelet {
  bracelet = played(db, user, id)
  if not hosts(user, bracelet) { fail calls.forbidden("Only the host can do that.") }
  bracelet
}

pub fn invitation_code(user: User, bracelet: Bracelet) -> Text? {
  if hosts(user, bracelet) { bracelet.invitation_code } else { none }
}

// Returns the bracelet that a link is for, with its id.
pub fn invited_to(db: State, code: Str) -> (Text, Bracelet) {
  claim if succeeds {
    identical(db.bracelets.row(result.0), some(result.1)) and result.1.invitation_code == code
  }

  claim if fails {
    every id: Text { db.bracelets.row(id)?.invitation_code != code }
  }

  db.bracelets.find(it => it.invitation_code, code)
    else fail calls.not_found("This link no longer works. Ask the host for a new one.")
}

pub fn check_past_giver(user: User, bracelet: Bracelet, number: Int) {
  if bracelet.past_year(number)?.giver != user.id {
    fail calls.forbidden("Only a year's giver can tell its story, once the year is over.")
  }
}

// ## The open year
// `year_id` is the year that the user's screen showed, which may be over by now.

fn open_year(bracelet: Bracelet, year_id: Int) -> Year {
  if bracelet.this_year is some(open) and open.id == year_id { return open }
  fail calls.invalid("Too late: the game has moved on.")
}

pub fn check_giver(user: User, bracelet: Bracelet, year_id: Int) {
  if open_year(bracelet, year_id).giver != user.id {
    fail calls.forbidden("Only this year's giver can give the clue.")
  }
}

pub fn year_to_guess(user: User, bracelet: Bracelet, year_id: Int) -> Year {
  open = open_year(bracelet, year_id)
  if open.giver == user.id {
    fail calls.forbidden("You're the giver, so you can't guess.")
  }

  open
}

pub fn may_hurry(user: User, bracelet: Bracelet, open: Year, now: Moment) -> Bool {
  open.may_be_hurried(user.id, bracelet.host, now)
}

pub fn year_to_hurry(user: User, bracelet: Bracelet, year_id: Int, now: Moment) -> Year {
  open = open_year(bracelet, year_id)
  if not may_hurry(user, bracelet, open, now) {
    fail calls.forbidden("Until a day has passed, only the giver or the host can do that.")
  }

  open
}
