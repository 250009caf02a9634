// What the server saves, and the rules that it follows. Rows are held in memory, and each change is
// synced to a log on disk before the reply is sent.
import server/members
import server/private_rows { Private }
import server/saved_state
import server/store
import ../share/words { Word }
import ./game/bracelet { Bracelet }
import ./game/rules as game_rules { is_guesser }
import ./game/year { Place }
import ./roles { Role }
import ./state_rules
import ./valid_state { is_valid }

// A form shows the message that follows each `where`.
pub type UserName = Text
  where not it.is_blank() and it.char_count() <= 100, "Enter a name of up to 100 characters."

pub type Story = Text where it.char_count() <= 280, "Keep the story to 280 characters."

pub data BraceletIndexes { player: store.Index<Text>, invitation_code: store.Index<Text> }

pub BraceletIndexes is store.Indexes<Text, Bracelet> {
  fn add_keys(edit self, _id: Text, bracelet: Bracelet) {
    claim every key: Text {
      @player.has(key) == ((old @player).has(key) or bracelet.players.has(key))
    }

    claim every key: Text {
      @invitation_code.has(key)
        == ((old @invitation_code).has(key) or key == bracelet.invitation_code)
    }

    for player in bracelet.players { @player.add(player) }
    @invitation_code.add_unique(bracelet.invitation_code)
  }
}

pub type State {
  // By user id. Show these to others, and not email addresses.
  pub names: store.Table<Text, UserName> = store.Table(),
  pub bracelets: store.Table<Text, Bracelet, store.InMemory, BraceletIndexes> = store.Table(),

  // Each open year's target, by bracelet. It belongs to the giver.
  pub targets: store.Table<Text, Private<Place>> = store.Table(),

  // Each open year's guesses, by bracelet and player. Each belongs to that player.
  pub guesses: store.Table<(Text, Text), Private<Place>> = store.Table(),

  // Each anniversary's new charm, by bracelet, from its clue to its reveal. It belongs to the
  // giver.
  pub wrapped_charms: store.Table<Text, Private<Word>> = store.Table(),

  // What each giver has said about their clue, by bracelet and year.
  pub stories: store.Table<(Text, Int), Story> = store.Table(),
}

pub State is store.Tables

pub const database = saved_state.Database<State>.new()

// Users sign in with an email address that they've shown is theirs. Their session is in a cookie.
pub const store_options: saved_state.Options = saved_state.Options {
  members: members.Options {
    token_transport: :cookie,
    names: :confirmed_emails,
    // So that an admin who leaves can be removed by another. Any admin can then demote or disable
    // the rest.
    top_role: Role.admin.rank(),
  },
}

pub State is saved_state.Stored {
  keeps_members = true
  keeps_jobs = true
  staff_role = Role.staff.rank()  // The lowest rank for an export that takes `Staff`.

  // This runs after every change, whichever mutation, job or sign-up made it. If a rule is broken,
  // nothing is saved. Most of the rules are in state_rules.stet, and each is tested in state.tests.
  fn rules(before: State, after: State, edit tx: saved_state.Tx) {
    // A new table won't compile until it's listed here. Give it a rule, or write `name: _`.
    State { names, bracelets, targets: _, guesses: _, wrapped_charms, stories: _ } = after

    only_own_name = names.all_changes(before.names, (member_id, _, _) => member_id == tx.user_id)
    tx.guard_rule(
      "only staff can set someone else's name",
      only_own_name or tx.role >= Role.staff.rank(),
    )

    state_rules.guard_players(before, after, edit tx)
    state_rules.guard_anniversaries(before, after, edit tx)
    state_rules.guard_charms(before, after, edit tx)
    state_rules.guard_pool(before, after, edit tx)
    state_rules.guard_deals(before, after, edit tx)
    state_rules.guard_clues(before, after, edit tx)
    state_rules.guard_guesses(before, after, edit tx)
    state_rules.guard_reveals(before, after, edit tx)
    state_rules.guard_stories(before, after, edit tx)

    // These four are here because they read secrets, which only this function may do.
    true_target = bracelets.all_changes(before.bracelets, (id, old_row, new_row) => {
      (some(was), some(now)) = (old_row, new_row) else return true
      closed = game_rules.just_closed(was, now) else return true
      dealt = before.targets.get(id) else return false
      dealt.read(private_rows.read_as(dealt.owner)) == closed.target
    })

    kept_true_target =
      tx.keeps_rule("the target that's revealed is the one that was dealt", true_target)
    proved require kept_true_target

    // A last guess closes the year without ever being saved, so a rule can't see it. The claims on
    // `guessing.guess` and `secrets.reveal_year` cover the caller's own.
    true_guesses = bracelets.all_changes(before.bracelets, (id, old_row, new_row) => {
      (some(was), some(now)) = (old_row, new_row) else return true
      closed = game_rules.just_closed(was, now) else return true
      closed.guesses.all(guess => {
        guess.player == tx.user_id
          or (before.guesses.get((id, guess.player)) is some(saved)
            and saved.read(private_rows.read_as(saved.owner)) == guess.place)
      })
    })

    kept_true_guesses = tx.keeps_rule("a guess that's revealed is one that was made", true_guesses)
    proved require kept_true_guesses

    wraps_free_charm = wrapped_charms.all_changes(before.wrapped_charms, (id, _, new_row) => {
      wrapped = new_row else return true
      now = bracelets.get(id) else return false
      wrapped.read(private_rows.read_as(wrapped.owner)) is some(word)
        and words.clash(word, now.charms, now.pool) is none
    })

    kept_wraps_free =
      tx.keeps_rule("a wrapped charm matches no charm, and no word in the pool", wraps_free_charm)
    proved require kept_wraps_free

    true_charm = bracelets.all_changes(before.bracelets, (id, old_row, new_row) => {
      (some(was), some(now)) = (old_row, new_row) else return true
      if was.wrapped_by() is none or game_rules.just_closed(was, now) is none { return true }
      wrapped = before.wrapped_charms.get(id) else return false
      wrapped.read(private_rows.read_as(wrapped.owner)) == now.charms.get(was.charms.size)
    })

    kept_true_charm =
      tx.keeps_rule("the charm that's unwrapped is the one that was wrapped", true_charm)
    proved require kept_true_charm

    if not tx.skips_proof {
      proved require if is_valid(before) { is_valid(after) }
    }
  }

  // This also runs on all the saved rows when a new build starts. A change to either of two tables
  // can set them at odds, so each fact takes two rules.
  fn invariants(before: State, after: State, edit checks: saved_state.Checks) {
    State { bracelets, targets, guesses, wrapped_charms, .. } = after

    has_year = targets.all_changes(before.targets, (id, _, target) => {
      target?.owner == bracelets.get(id)?.this_year?.giver
    })

    checks.guard_rule("a target comes and goes with its giver's year", has_year)

    has_target = bracelets.all_changes(before.bracelets, (id, _, bracelet) => {
      targets.get(id)?.owner == bracelet?.this_year?.giver
    })

    checks.guard_rule("a year comes and goes with its giver's target", has_target)

    has_guesser = guesses.all_changes(before.guesses, ((id, player), _, new_row) => {
      guess = new_row else return true
      guess.owner == player and bracelets.get(id) is some(saved) and is_guesser(player, saved)
    })

    checks.guard_rule("an open guess belongs to one of its year's guessers", has_guesser)

    none_left = bracelets.all_changes(before.bracelets, (id, _, bracelet) => {
      guesses.keys_in(:under(id)).all(key => bracelet is some(saved) and is_guesser(key.1, saved))
    })

    checks.guard_rule("a guess doesn't outlast its year, or its player's seat", none_left)

    has_anniversary = wrapped_charms.all_changes(before.wrapped_charms, (id, _, wrapped) => {
      wrapped?.owner == bracelets.get(id)?.wrapped_by()
    })

    checks.guard_rule("a wrapped charm comes and goes with its giver's clue", has_anniversary)

    has_wrapped = bracelets.all_changes(before.bracelets, (id, _, bracelet) => {
      wrapped_charms.get(id)?.owner == bracelet?.wrapped_by()
    })

    checks.guard_rule("an anniversary's clue comes and goes with a wrapped charm", has_wrapped)

    // Without this step, the proof for a start gets lost.
    prove if before.bracelets.size() == 0 and checks.have_passed() {
      has_year and has_target and has_guesser and none_left and has_anniversary and has_wrapped
    }

    proved require if is_valid(before) and checks.have_passed() { is_valid(after) }
  }
}
