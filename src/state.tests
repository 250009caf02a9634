// These tests break each rule in `State.rules` on purpose. The mutations never do, so nothing else
// would notice if a rule were weakened or removed. The same works for a rule that you add.

import /share/words { Word }

const sample = Bracelet {
  title: "Ours",
  host: "ann",
  players: ["ann", "bo", "cy"],
  pool: ["Lighthouse", "Ice cream", "Volcano", "Owl", "Full moon", "Library", "Kite"],
  charms: ["warm", "tall", "night"],
}

// Returns whether the rules let `user_id` make this edit, starting from the sample.
fn is_allowed(user_id: Str, role: Int = 0, make_edit: fn(edit State)) -> Bool {
  var before = State {}
  before.bracelets.insert("1", sample)
  var after = copy before, tx = saved_state.fake_tx(user_id, Moment.epoch(), role)
  make_edit(edit after)
  saved_state.run_rules(before, after, edit tx)
  tx.broken_rule is none  // It's an Error, whose text() is the rule's message, or else its name.
}

fn may_change(user_id: Str, make_edit: fn(edit Bracelet)) -> Bool {
  is_allowed(user_id, current => { _ = current.bracelets.update("1", make_edit) })
}

test "only staff can set someone else's name" {
  expect is_allowed("ann", current => current.names.put("ann", "Ann"))
  expect not is_allowed("bo", current => current.names.put("ann", "Ann"))
  expect is_allowed("bo", Role.staff.rank(), current => current.names.put("ann", "Ann"))
}

test "only its players change a bracelet" {
  expect may_change("di", it => it.players.push("di"))
  expect not may_change("di", it => it.players.reverse())
}

test "only the host deletes a bracelet" {
  expect is_allowed("ann", current => current.bracelets.remove("1"))
  expect not is_allowed(each("bo", "mal"), current => current.bracelets.remove("1"))
}

test "only the host changes the pool, the link or who else plays" {
  who = each("ann", "bo")
  expect may_change(who, it => it.pool.push("Tent")) == (who == "ann")
  expect may_change(who, it => { it.host = "bo" }) == (who == "ann")
  expect may_change(who, it => { it.title = "Mine" }) == (who == "ann")
  expect may_change(who, it => { it.invitation_code = "new" }) == (who == "ann")
  expect may_change(who, it => it.players.truncate(2)) == (who == "ann")
  expect may_change(who, it => it.players.push("di")) == (who == "ann")
}

test "a charm is never changed or taken off" {
  expect not may_change("ann", it => { it.charms[1] = "short" })
  expect not may_change("ann", it => it.charms.truncate(2))
}

test "a new charm matches no charm, and no word in the pool" {
  word: Word = each("soft", "Nights", "cream")
  expect may_change("ann", it => it.charms.push(word)) == (word == "soft")
}

test "no word of a new thing matches a charm" {
  expect not may_change("ann", it => it.pool.push("Night train"))
}
