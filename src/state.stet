// What the server saves, and the rules that it follows. Rows are held in memory, and each change is
// synced to a log on disk before the reply is sent.
import server/members
import server/private_rows { Private }
import server/saved_state
import server/store
import ./game/bracelet { Bracelet }
import ./game/rules as game_rules
import ./game/year { Place }
import ./roles { Role }

// A form shows the message that follows each `where`.
pub type UserName = Text
  where not it.is_blank() and it.char_count() <= 100, "Enter a name of up to 100 characters."

pub data BraceletIndexes { player: store.Index<Text>, invitation_code: store.Index<Text> }

pub BraceletIndexes is store.Indexes<Text, Bracelet> {
  fn add_keys(edit self, _id: Text, bracelet: Bracelet) {
    for player in bracelet.players { @player.add(player) }
    @invitation_code.add_unique(bracelet.invitation_code)
  }
}

pub type State {
  // By user id. Show these to others, and not email addresses.
  pub names: store.Table<Text, UserName> = store.Table(),
  pub bracelets: store.Table<Text, Bracelet, store.InMemory, BraceletIndexes> = store.Table(),

  // Each open year's target, by bracelet. It belongs to the giver.
  pub targets: store.Table<Text, Private<Place>> = store.Table(),

  // Each open year's guesses, by bracelet and player. Each belongs to that player.
  pub guesses: store.Table<(Text, Text), Private<Place>> = store.Table(),
}

pub State is store.Tables

pub const database = saved_state.Database<State>.new()

// Users sign in with an email address that they've shown is theirs. Their session is in a cookie.
pub const store_options: saved_state.Options = saved_state.Options {
  members: members.Options {
    token_transport: :cookie,
    names: :confirmed_emails,
    // So that an admin who leaves can be removed by another. Any admin can then demote or disable
    // the rest, so say that in your README.
    top_role: Role.admin.rank(),
  },
}

pub State is saved_state.Stored {
  keeps_members = true
  keeps_jobs = true
  staff_role = Role.staff.rank()  // The lowest rank for an export that takes `Staff`.

  // This runs after every change, whichever mutation, job or sign-up made it. If a rule is broken,
  // nothing is saved. To add a rule, copy one of these, and test it in state.tests.
  fn rules(before: State, after: State, edit tx: saved_state.Tx) {
    // A new table won't compile until it's listed here. Give it a rule, or write `name: _`.
    State { names, bracelets, targets: _, guesses: _ } = after

    only_own_name = names.all_changes(before.names, (member_id, _, _) => member_id == tx.user_id)
    tx.guard_rule(
      "only staff can set someone else's name",
      only_own_name or tx.role >= Role.staff.rank(),
    )

    only_players = bracelets.all_changes(before.bracelets, (_, old_row, new_row) => {
      was = old_row else return true
      was.players.has(tx.user_id)
        or (new_row is some(now) and game_rules.only_seats(tx.user_id, was, now))
    })

    tx.guard_rule("only its players change a bracelet", only_players)

    only_host = after.each_change(before, (was, now) => {
      was.host == tx.user_id or game_rules.keeps_hosts_choices(tx.user_id, was, now)
    })

    tx.guard_rule("only the host changes the pool, the link or who else plays", only_host)

    only_host_deletes = bracelets.all_changes(before.bracelets, (_, was, now) => {
      now is not none or was?.host == tx.user_id
    })

    tx.guard_rule("only the host deletes a bracelet", only_host_deletes)

    charms_stay = after.each_change(before, game_rules.keeps_charms)
    kept_charms = tx.keeps_rule("a charm is never changed or taken off", charms_stay)
    proved require kept_charms

    charms_are_free = after.each_change(before, game_rules.new_charms_are_free)
    kept_charms_free =
      tx.keeps_rule("a new charm matches no charm, and no word in the pool", charms_are_free)
    proved require kept_charms_free

    things_are_free = after.each_change(before, game_rules.new_things_are_free)
    kept_things_free = tx.keeps_rule("no word of a new thing matches a charm", things_are_free)
    proved require kept_things_free
  }
}

// Whether `rule` holds for each bracelet that has been added or edited since `before`.
fn State.each_change(self, before: State, rule: fn(Bracelet, Bracelet) -> Bool) -> Bool {
  @bracelets.all_changes(before.bracelets, (_, old_row, new_row) => {
    now = new_row else return true
    rule(old_row else Bracelet { title: now.title, host: now.host, players: [] }, now)
  })
}
