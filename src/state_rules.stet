// The rules that `State.rules` holds every change to, by subject. One with a `proved require` is
// also proved of every mutation, including any that's added later. state.tests has the same
// subjects in the same order, and breaks each rule in a test whose title has the rule's own words.
import server/saved_state { Tx }
import ./game/bracelet { Bracelet }
import ./game/rules
import ./game/year { Year }
import ./state { State }

pub fn guard_players(before: State, after: State, edit tx: Tx) {
  only_players = after.bracelets.all_changes(before.bracelets, (_, old_row, new_row) => {
    was = old_row else return true
    was.players.has(tx.user_id) or (new_row is some(now) and rules.only_seats(tx.user_id, was, now))
  })

  kept_only_players = tx.keeps_rule("only its players change a bracelet", only_players)
  proved require kept_only_players

  only_host = each_change(before, after, (was, now) => {
    was.host == tx.user_id or rules.keeps_hosts_choices(tx.user_id, was, now)
  })

  kept_only_host = tx.keeps_rule(
    "only the host changes the pool, the anniversaries, the link or who else plays",
    only_host,
  )
  proved require kept_only_host

  own_seat = each_change(before, after, (was, now) => rules.seats_nobody_else(tx.user_id, was, now))
  kept_own_seat = tx.keeps_rule("nobody is seated by someone else", own_seat)
  proved require kept_own_seat

  // This is only guarded, since a proof doesn't know that a new id differs from the last.
  new_link =
    each_change(before, after, (was, now) => rules.removal_replaces_link(tx.user_id, was, now))
  tx.guard_rule("removing a player replaces the link", new_link)

  only_host_deletes = after.bracelets.all_changes(before.bracelets, (_, was, now) => {
    now is not none or was?.host == tx.user_id
  })

  kept_only_host_deletes = tx.keeps_rule("only the host deletes a bracelet", only_host_deletes)
  proved require kept_only_host_deletes

  nothing_left = after.bracelets.all_changes(before.bracelets, (id, _, now) => {
    now is not none
      or not (after.targets.has(id)
        or after.wrapped_charms.has(id)
        or after.guesses.count_under(id) > 0
        or after.stories.count_under(id) > 0)
  })

  tx.guard_rule("a deleted bracelet leaves nothing behind", nothing_left)
}

// `State.rules` has two more, which read the wrapped word.
pub fn guard_anniversaries(before: State, after: State, edit tx: Tx) {
  as_begun = each_change(before, after, rules.keeps_anniversaries)
  kept_as_begun = tx.keeps_rule("a year is an anniversary just if it was begun as one", as_begun)
  proved require kept_as_begun

  old_charms = each_change(before, after, rules.anniversary_uses_old_charms)
  kept_old_charms = tx.keeps_rule("an anniversary's clue has only older charms", old_charms)
  proved require kept_old_charms

  pool_waits = each_change(before, after, rules.pool_waits_for_unwrapping)
  kept_pool_waits = tx.keeps_rule("nothing joins the pool while a charm is wrapped", pool_waits)
  proved require kept_pool_waits

  stays_wrapped = after.wrapped_charms.all_changes(before.wrapped_charms, (id, _, _) => {
    before.bracelets.get(id)?.wrapped_by() is none or after.bracelets.get(id)?.wrapped_by() is none
  })

  kept_wrapped = tx.keeps_rule("a wrapped charm stays as it is until the reveal", stays_wrapped)
  proved require kept_wrapped
}

pub fn guard_charms(before: State, after: State, edit tx: Tx) {
  charms_stay = each_change(before, after, rules.keeps_charms)
  kept_charms = tx.keeps_rule("a charm is never changed or taken off", charms_stay)
  proved require kept_charms

  one_a_year = after.bracelets.all_changes(before.bracelets, (_, old_row, new_row) => {
    now = new_row else return true
    was = old_row else return now.charms.size == 3
    rules.gains_a_charm_with_each_clue(was, now)
  })

  kept_one_a_year = tx.keeps_rule("there are three charms, and one for each clue", one_a_year)
  proved require kept_one_a_year

  charms_are_free = each_change(before, after, rules.new_charms_are_free)
  kept_charms_free =
    tx.keeps_rule("a new charm matches no charm, and no word in the pool", charms_are_free)
  proved require kept_charms_free
}

pub fn guard_pool(before: State, after: State, edit tx: Tx) {
  things_are_free = each_change(before, after, rules.new_things_are_free)
  kept_things_free = tx.keeps_rule("no word of a new thing matches a charm", things_are_free)
  proved require kept_things_free

  things_differ = each_change(before, after, rules.new_things_are_different)
  kept_things_differ = tx.keeps_rule("a new name in the pool repeats no other", things_differ)
  proved require kept_things_differ

  years_follow = each_change(before, after, rules.years_follow_their_targets)
  kept_years_follow = tx.keeps_rule("a thing keeps its years as a target", years_follow)
  proved require kept_years_follow
}

pub fn guard_deals(before: State, after: State, edit tx: Tx) {
  fair_candidates = each_change(before, after, (_, now) => rules.candidates_are_in_pool(now))
  tx.guard_rule("a year's six candidates differ, and stay in the pool", fair_candidates)

  moves_on = each_change(before, after, rules.passes_to_another)
  kept_moves_on = tx.keeps_rule("a turn is passed to someone else", moves_on)
  proved require kept_moves_on

  fair_deal =
    each_change(before, after, (was, now) => rules.is_dealt_fairly(tx.user_id, tx.now, was, now))
  kept_fair_deal =
    tx.keeps_rule("a year is dealt in turn, and passed on only by someone who may", fair_deal)
  proved require kept_fair_deal

  deal_stays = each_change(before, after, (was, now) => rules.keeps_deal(tx.now, was, now))
  kept_deal = tx.keeps_rule("a year stays as it was dealt", deal_stays)
  proved require kept_deal

  givers_target = after.targets.all_changes(before.targets, (id, _, new_row) => {
    target = new_row else return true
    open_year(after, id)?.giver == target.owner
  })

  kept_givers_target = tx.keeps_rule("a target belongs to its year's giver", givers_target)
  proved require kept_givers_target

  target_stays = after.targets.all_changes(before.targets, (id, _, _) => {
    open_year(after, id) is none
      or before.bracelets.get(id)?.deal_count != after.bracelets.get(id)?.deal_count
  })

  kept_target = tx.keeps_rule("a target stays for as long as its year is open", target_stays)
  proved require kept_target
}

pub fn guard_clues(before: State, after: State, edit tx: Tx) {
  clue_is_fair =
    each_change(before, after, (was, now) => rules.new_clue_is_fair(tx.user_id, was, now))
  kept_clue_fair =
    tx.keeps_rule("a clue is the giver's, and has up to three different charms", clue_is_fair)
  proved require kept_clue_fair

  clue_stays = each_change(before, after, rules.keeps_clue)
  kept_clue = tx.keeps_rule("a clue stays as it was given", clue_stays)
  proved require kept_clue
}

pub fn guard_guesses(before: State, after: State, edit tx: Tx) {
  own_guess = after.guesses.all_changes(before.guesses, ((id, player), _, new_row) => {
    guess = new_row else return true
    open = open_year(before, id) else return false
    player == tx.user_id and guess.owner == player and player != open.giver and open.has_clue()
  })

  kept_own_guess = tx.keeps_rule("a guess is one's own, at someone else's clue", own_guess)
  proved require kept_own_guess

  guess_stays = after.guesses.all_changes(before.guesses, ((id, player), _, new_row) => {
    if new_row is not none { return true }
    (some(was), some(now)) = (before.bracelets.get(id), after.bracelets.get(id)) else return true
    not now.players.has(player) or rules.reveals_guess_of(player, was, now)
  })

  kept_guess = tx.keeps_rule("a guess stays until it's revealed, or its player goes", guess_stays)
  proved require kept_guess
}

// `State.rules` has two more, which read the target and the guesses.
pub fn guard_reveals(before: State, after: State, edit tx: Tx) {
  same_year = each_change(before, after, rules.closes_the_open_year)
  kept_same_year = tx.keeps_rule("a year finishes with its giver, candidates and clue", same_year)
  proved require kept_same_year

  closed_fairly =
    each_change(before, after, (was, now) => rules.is_closed_fairly(tx.user_id, tx.now, was, now))
  kept_closed_fairly =
    tx.keeps_rule("guessing closes early only for someone who may hurry it", closed_fairly)
  proved require kept_closed_fairly

  counted_once = each_change(before, after, rules.counts_guesses_once)
  tx.guard_rule("a year closes with a guess, and counts each guesser once", counted_once)

  past_stays = each_change(before, after, rules.keeps_past_years)
  kept_past = tx.keeps_rule("a finished year never changes", past_stays)
  proved require kept_past
}

pub fn guard_stories(before: State, after: State, edit tx: Tx) {
  own_story = after.stories.all_changes(before.stories, ((id, number), _, story) => {
    if story is none { return not after.bracelets.has(id) }
    was = before.bracelets.get(id) else return false
    was.players.has(tx.user_id) and was.past_year(number)?.giver == tx.user_id
  })

  kept_own_story = tx.keeps_rule("only its giver tells a finished year's story", own_story)
  proved require kept_own_story
}

// Whether `rule` holds for each bracelet that has been added or edited since `before`.
fn each_change(before: State, after: State, rule: fn(Bracelet, Bracelet) -> Bool) -> Bool {
  after.bracelets.all_changes(before.bracelets, (_, old_row, new_row) => {
    now = new_row else return true
    rule(old_row else Bracelet { title: now.title, host: now.host, players: [] }, now)
  })
}

fn open_year(db: State, id: Str) -> Year? { db.bracelets.get(id)?.this_year }
