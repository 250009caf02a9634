// An anniversary's charm, from its clue to its reveal.
import tasks
import server/scenarios { TestClient, wait }
import ../share/words { Word }
import ./bracelets { Parcel }
import ./giving
import ./guessing
import ./helpers/games { all_guess, friends_after, give, player_id, spare_thing, this_year }
import ./helpers/samples { seven_charms }
import ./main { play }
import ./players
import ./pools
import ./years

with scenarios

fn charms_for(player: TestClient, id: Str) -> (List<Text>, Parcel?) {
  game = player.send(Server.bracelets.one(id))
  summary = player.send(Server.bracelets.mine())[0]
  expect summary.charms == game.charms and summary.parcel == game.parcel
  (game.charms.map(charm => Text(charm)), game.parcel)
}

test "an anniversary's charm is refused as any is, and also if it's jingled" {
  play(() => {
    (id, ann, bo, _) = friends_after(4)
    bo.send(Server.giving.begin(id))
    year_id = this_year(bo, id).id
    mistakes: List<(Text, List<Word>, Text)> = [
      (
        "feather",
        ["feather", "night"],
        "“feather” will be wrapped, so it can't be jingled this year.",
      ),
      ("feather", [], "Jingle from 1 to 3 charms."),
      ("owls", ["night"], "“owls” matches “Owl”, which is in the pool."),
      ("Salt", ["night"], "“Salt” matches the charm “salt”."),
    ]
    for (charm, clue, reason) in mistakes {
      expect bo.send(Server.giving.give_clue(id, year_id, charm, clue)) fails e
        and e.message == reason
      expect charms_for(bo, id) == (seven_charms, none)
    }

    bo.send(Server.giving.give_clue(id, year_id, "feather", ["night", "hush"]))
    expect bo.send(Server.giving.give_clue(id, year_id, "x", ["night"])) fails e
      and e.message.contains("already has")
    expect charms_for(bo, id) == (seven_charms, Parcel { word: "feather" })
    expect charms_for(ann, id) == (seven_charms, Parcel { word: none })
  })
}

test "while a charm is wrapped, whatever is added to the pool gets the same refusal" {
  play(() => {
    (id, ann, bo, cy) = friends_after(4)
    (year_id, _) = give(bo, id, "feather")
    for things in [Text("Feather boa"), "Canoe", "Owl", "Salt", "???", "", "a\n".repeat(40_000)] {
      expect ann.send(Server.pools.add(id, things)) fails e
        and e.message
          == "A charm is wrapped, and a new thing might match it. Add things after the reveal."
    }

    ann.send(Server.pools.remove(id, spare_thing(ann, id)))
    expect ann.send(Server.bracelets.one(id)).pool.size == 19

    all_guess([ann, cy], id, year_id)
    expect ann.send(Server.pools.add(id, "Canoe")).count == 1
    expect ann.send(Server.pools.add(id, "Feather boa")) fails e
      and e.message == "“Feather boa” can't join the pool, since “feather” is a charm."
  })
}

type Ending = last_guess | host_closes | day_passes | guesser_leaves | guesser_is_removed

test "the reveal unwraps the charm, however guessing closes, and even if its giver has left" {
  play(() => {
    (id, ann, bo, cy) = friends_after(4)
    (year_id, _) = give(bo, id, "feather")
    if each(false, true) { bo.send(Server.players.leave(id)) }
    ann.send(Server.guessing.guess(id, year_id, 0))
    expect charms_for(ann, id) == (seven_charms, Parcel { word: none })
    match each(Ending.all) {
      :last_guess => cy.send(Server.guessing.guess(id, year_id, 0))
      :host_closes => ann.send(Server.guessing.close(id, year_id))
      :day_passes => {
        wait(24h)
        cy.send(Server.guessing.close(id, year_id))
      }
      :guesser_leaves => cy.send(Server.players.leave(id))
      :guesser_is_removed => ann.send(Server.players.remove(id, player_id(cy, id)))
    }

    expect charms_for(ann, id) == (seven_charms + ["feather"], none)
    expect ann.send(Server.years.past(id))[4].new_charm == "feather"
  })
}

test "a charm and a thing that match can't both get in by being sent at once" {
  play(() => {
    (id, ann, bo, _) = friends_after(4)
    bo.send(Server.giving.begin(id))
    year_id = this_year(bo, id).id
    simulate(only: [], () => {
      statuses = tasks.map_index(2, i => {
        if i == 0 {
          return ann.post_call(Server.pools.add(id, "Feather boa")).status()
        }

        bo.post_call(Server.giving.give_clue(id, year_id, "feather", ["night"])).status()
      })

      expect statuses.sorted() == [200, 400]
    })
  })
}

test "a charm is unwrapped once, even if the server crashes or its disk fails" {
  set_time_limit(2m)
  play(() => {
    (id, ann, bo, cy) = friends_after(4)
    (year_id, _) = give(bo, id, "feather")
    ann.send(Server.guessing.guess(id, year_id, 0))
    same_call = cy.with_header("idempotency-key", "last-guess")
    _ = simulate(() => same_call.post_call(Server.guessing.guess(id, year_id, 1)))
    same_call.send(Server.guessing.guess(id, year_id, 1))
    expect charms_for(ann, id) == (seven_charms + ["feather"], none)
  })
}

test "a bracelet can be deleted while a charm is wrapped" {
  play(() => {
    (id, ann, bo, _) = friends_after(4)
    _ = give(bo, id, "feather")
    ann.send(Server.bracelets.delete(id))
    expect bo.send(Server.bracelets.mine()).is_empty()
  })
}
