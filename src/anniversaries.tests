import server/scenarios { TestClient }
import ./bracelets
import ./giving
import ./helpers/games {
  all_guess, friends_after, past_targets, play_years, this_year, three_friends,
}
import ./main { play }
import ./players
import ./pools
import ./years

with scenarios

fn old_targets_dealt(player: TestClient, id: Str) -> Int {
  targets = past_targets(player, id)
  this_year(player, id).candidates.count(thing => targets.has(thing))
}

test "only the host chooses the anniversaries, and only every 3 to 10 years" {
  play(() => {
    (id, ann, bo, _) = three_friends()
    expect bo.send(Server.anniversaries.choose(id, 4)) fails e and e.kind is :forbidden
    expect bo.send(Server.bracelets.one(id)).next_anniversary is none
    for years in [3, 10, 2, 11, 0, -5] {
      chosen = ann.post("/_calls/anniversaries/choose", "\{\"id\":\"{id}\",\"interval\":{years}}")
      started = ann.post(
        "/_calls/bracelets/start",
        `{"title":"Ours","charms":["a","b","c"],"things":"1\n2\n3\n4\n5\n6",`
          + "\"anniversary_interval\":{years}}",
      )
      for reply in [chosen, started] {
        expect reply.status() == if 3 <= years <= 10 { 200 } else { 400 }
      }
    }

    expect bo.send(Server.bracelets.one(id)).next_anniversary == 10
  })
}

test "year 3 of every 3 has both earlier targets, or the one that's still in the pool" {
  play(() => {
    (id, ann, _, cy) = friends_after(2, interval: 3)
    removes = each(false, true)
    if removes { ann.send(Server.pools.remove(id, past_targets(ann, id)[0])) }
    cy.send(Server.giving.begin(id))
    expect this_year(cy, id).is_anniversary
    expect old_targets_dealt(cy, id) == if removes { 1 } else { 2 }
  })
}

test "an anniversary stays one when the choice changes and its turn is passed" {
  play(() => {
    (id, ann, bo, cy) = friends_after(4)
    bo.send(Server.giving.begin(id))
    ann.send(Server.anniversaries.choose(id, none))
    bo.send(Server.giving.pass(id, this_year(bo, id).id))
    dealt = this_year(cy, id)
    expect dealt.is_giver and dealt.is_anniversary and old_targets_dealt(cy, id) == 3

    cy.send(Server.giving.give_clue(id, dealt.id, "feather", ["night"]))
    all_guess([ann, bo], id, dealt.id)
    play_years(id, [ann, bo, cy], ["six", "seven", "eight", "nine", "ten"])
    years = ann.send(Server.years.past(id))
    expect years.size == 10 and years.filter(it => it.is_anniversary).map(it => it.number) == [5]
  })
}

test "an ordinary year stays ordinary in the same way, unless it has to be begun again" {
  play(() => {
    (id, ann, bo, cy) = friends_after(4, interval: none)
    bo.send(Server.giving.begin(id))
    ann.send(Server.anniversaries.choose(id, 5))
    bo.send(Server.giving.pass(id, this_year(bo, id).id))
    expect not this_year(cy, id).is_anniversary and old_targets_dealt(cy, id) == 0

    cy.send(Server.players.leave(id))
    expect bo.send(Server.bracelets.one(id)).next_anniversary == 5
    bo.send(Server.giving.begin(id))
    expect this_year(bo, id).is_anniversary
  })
}
