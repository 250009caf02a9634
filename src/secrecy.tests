// The proofs cover the queries that they list. These tests find every route by themselves.
import calls
import server/scenarios { TestClient, anonymous, checkpoint }
import server/two_worlds
import ./account { mailed_code, signed_in }
import ./anniversaries
import ./giving
import ./guessing
import ./helpers/games {
  friends_after, give, player_id, seat, spare_thing, this_year, three_friends,
}
import ./main { play }
import ./players
import ./pools
import ./reset

with scenarios

// This shows two_worlds a call of `set_password`, since it can't make up the mailed code.
fn reset_a_password() {
  since = checkpoint()
  anonymous().send(Server.reset.send_link("admin@example.com"))
  anonymous().send(Server.reset.set_password(mailed_code("admin", since), "a-password"))
}

test "only the giver can tell which candidate is the target" {
  set_time_limit(5m)
  two_worlds.run(
    play,
    worlds => {
      reset_a_password()
      (id, ann, bo, cy) = three_friends()
      (_, admin) = (seat(ann, id, "Di"), signed_in("admin"))
      ann.send(Server.players.make_host(id, player_id(bo, id)))
      _ = worlds.secretly_either(
        owner: ann,
        outsiders: [bo, cy, admin, anonymous()],
        () => ann.post_call(Server.giving.begin(id)),
        () => {
          // A refused call uses up a random number, so the same year is dealt with another target.
          expect ann.send(Server.giving.begin("unknown")) fails _
          ann.post_call(Server.giving.begin(id))
        },
      )

      year_id = this_year(bo, id).id
      ann.send(Server.giving.give_clue(id, year_id, "soft", ["soft"]))
      for place in 0..6 { cy.send(Server.guessing.guess(id, year_id, place)) }
      for thing in this_year(bo, id).candidates {
        _ = bo.post_call(Server.pools.remove(id, thing))
        _ = bo.post_call(Server.pools.correct(id, thing, "Kite"))
      }
    },
    except: ["POST /_calls/guessing/close"],
  )
}

test "nobody else can tell what a player has guessed, not even the giver" {
  set_time_limit(5m)
  two_worlds.run(
    play,
    worlds => {
      reset_a_password()
      (id, ann, bo, cy) = three_friends()
      (_, (year_id, _)) = (seat(ann, id, "Di"), give(ann, id))
      _ = worlds.secretly_either(
        owner: bo,
        outsiders: [ann, cy],
        () => bo.post_call(Server.guessing.guess(id, year_id, 1)),
        () => bo.post_call(Server.guessing.guess(id, year_id, 4)),
      )
    },
    except: ["POST /_calls/guessing/close"],
  )
}

test "only its giver can tell anything of a wrapped charm's word" {
  set_time_limit(5m)
  two_worlds.run(
    play,
    worlds => {
      reset_a_password()
      (id, ann, bo, cy) = friends_after(2, interval: 3)
      (di, _) = (seat(ann, id, "Di"), seat(ann, id, "Ed"))
      ann.send(Server.pools.correct(id, "Robot", "Robots"))  // so that it has a request that works
      cy.send(Server.giving.begin(id))
      year_id = this_year(cy, id).id
      _ = worlds.secretly_either(
        owner: cy,
        outsiders: [ann, bo, di],
        () => cy.post_call(Server.giving.give_clue(id, year_id, "feather", ["night"])),
        () => cy.post_call(Server.giving.give_clue(id, year_id, "x", ["night"])),
      )

      spare = spare_thing(ann, id)
      for word in ["feather", "x"] {
        _ = ann.post_call(Server.pools.correct(id, spare, word))
        _ = ann.post_call(Server.pools.add(id, word))
        _ = ann.post_call(Server.pools.remove(id, word))
        _ = bo.post_call(Server.giving.give_clue(id, year_id, word, ["night"]))
      }
    },
    except: ["POST /_calls/guessing/close"],
  )
}

// Outsiders are handed every code that the host sees, so `join` would let them in by the new link.
test "someone who's removed can't tell that the game has gone on" {
  set_time_limit(5m)
  two_worlds.run(
    play,
    worlds => {
      reset_a_password()
      (id, ann, _, cy) = three_friends()
      admin = signed_in("admin")
      ann.send(Server.players.remove(id, player_id(cy, id)))
      ann.send(Server.giving.begin(id))
      year_id = this_year(ann, id).id
      _ = worlds.secretly(
        owner: ann,
        outsiders: [cy, admin],
        () => ann.post_call(Server.giving.give_clue(id, year_id, "soft", ["soft"])),
      )
      for outsider in [cy, admin] {
        _ = outsider.post_call(Server.players.leave(id))
        _ = outsider.post_call(Server.anniversaries.choose(id, 5))
      }
    },
    except: ["POST /_calls/players/join"],
  )
}
