import tasks
import server/scenarios { kill, start }
import ./account { joined }
import ./bracelets
import ./helpers/games { give, seat, start_bracelet, this_year, three_friends }
import ./main { play }
import ./players

with scenarios

test "when everyone presses Begin at once, one year is dealt" {
  play(() => {
    (id, ann, bo, cy) = three_friends()
    players = [ann, bo, cy]
    replies = tasks.map_index(3, i => players[i].post_call(Server.giving.begin(id)))
    expect replies.count(reply => reply.contains("This year has already begun.")) == 2
    expect this_year(players[2], id).giver == "Ann"
  })
}

test "only the giver gives the clue, and a refused clue adds no charm" {
  play(() => {
    (id, ann, bo, _) = three_friends()
    bo.send(Server.giving.begin(id))
    year_id = this_year(bo, id).id
    expect bo.send(Server.giving.give_clue(id, year_id, "soft", ["soft"])) fails e
      and e.kind is :forbidden
    expect ann.send(Server.giving.give_clue(id, year_id, "soft", ["hoot"])) fails e
      and e.kind is :invalid
    expect bo.send(Server.bracelets.one(id)).charms == ["warm", "tall", "night"]
  })
}

test "a turn that's passed on gets a new deal, which the last giver can't see or play" {
  play(() => {
    (id, ann, bo, cy) = three_friends()
    ann.send(Server.giving.begin(id))
    passed = this_year(ann, id).id
    expect cy.send(Server.giving.pass(id, passed)) fails e and e.kind is :forbidden
    ann.send(Server.giving.pass(id, passed))
    expect this_year(bo, id).number == 1 and this_year(bo, id).target is not none
    expect this_year(ann, id).target is none
    for late in [Server.giving.pass(id, passed), Server.giving.give_clue(id, passed, "a", ["a"])] {
      expect ann.send(late) fails e and e.message == "Too late: the game has moved on."
    }
  })
}

test "a turn isn't passed back to its giver, though only a newcomer is behind them" {
  play(() => {
    ann = joined("Ann")
    id = start_bracelet(ann)
    bo = seat(ann, id, "Bo")
    ann.send(Server.giving.begin(id))
    cy = seat(ann, id, "Cy")
    bo.send(Server.players.leave(id))
    ann.send(Server.giving.pass(id, this_year(ann, id).id))
    expect this_year(cy, id).giver == "Cy"
  })
}

test "a year can't be passed on once it has its clue" {
  play(() => {
    (id, ann, _, _) = three_friends()
    (year_id, _) = give(ann, id)
    expect ann.send(Server.giving.pass(id, year_id)) fails e
      and e.message.contains("just been given")
  })
}

test "the target can be any of the six" {
  expect Set.of(List.filled_by(300, _ => draw_target())).size == 6
}

test "a clue that's sent again after a crash adds one charm, and keeps its target" {
  play(() => {
    (id, ann, _, _) = three_friends()
    ann.send(Server.giving.begin(id))
    dealt = this_year(ann, id)
    same_call = ann.with_header("idempotency-key", "the-clue")
    same_call.send(Server.giving.give_clue(id, dealt.id, "soft", ["soft"]))
    kill()
    start([])
    same_call.send(Server.giving.give_clue(id, dealt.id, "soft", ["soft"]))
    expect ann.send(Server.bracelets.one(id)).charms == ["warm", "tall", "night", "soft"]
    expect this_year(ann, id).target == dealt.target
  })
}
