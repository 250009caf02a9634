import tasks
import server/scenarios { TestClient }
import ./account { joined }
import ./bracelets
import ./giving
import ./guessing
import ./helpers/games {
  all_guess, give, link_code, player_id, seat, start_bracelet, this_year, three_friends,
}
import ./main { play }
import ./years

with scenarios

fn names(player: TestClient, id: Str) -> List<Text> {
  player.send(Server.bracelets.one(id)).players.map(it => it.name)
}

test "using a link twice takes one seat, and doesn't show the link" {
  play(() => {
    (id, ann, bo, _) = three_friends()
    expect bo.send(Server.players.join(link_code(ann, id))) == id
    expect names(bo, id) == ["Ann", "Bo", "Cy"]
    expect bo.send(Server.bracelets.one(id)).invitation_code is none
  })
}

test "someone who's removed can't look, or come back by the old link" {
  play(() => {
    (id, ann, bo, _) = three_friends()
    code = link_code(ann, id)
    ann.send(Server.players.remove(id, player_id(bo, id)))
    expect names(ann, id) == ["Ann", "Cy"]
    expect bo.send(Server.bracelets.one(id)) fails e and e.kind is :not_found
    expect bo.send(Server.players.join(code)) fails e and e.message.contains("no longer works")
  })
}

test "only the whole of the current link shows a bracelet or gives a seat" {
  play(() => {
    ((id, ann, _, _), di) = (three_friends(), joined("Di"))
    replaced = link_code(ann, id)
    ann.send(Server.players.replace_link(id))
    code = link_code(ann, id)
    for wrong in [replaced, id, "", code.first_bytes(code.size - 1), "{code}0"] {
      expect di.send(Server.players.invitation(wrong)) fails e and e.kind is :not_found
      expect di.send(Server.players.join(wrong)) fails e and e.kind is :not_found
    }

    expect di.send(Server.players.invitation(code))
      == Invitation { title: "Cousins", host: "Ann", player_count: 3, joined_id: none }
    expect di.send(Server.players.join(code)) == id
  })
}

test "a player can't do what's for the host" {
  play(() => {
    (id, _, bo, cy) = three_friends()
    for call in [
      Server.players.remove(id, player_id(cy, id)),
      Server.players.make_host(id, player_id(bo, id)),
      Server.players.replace_link(id),
      Server.bracelets.delete(id),
    ] {
      expect bo.send(call) fails e and e.message == "Only the host can do that."
    }
  })
}

test "a bracelet is never left without a host" {
  play(() => {
    (id, ann, bo, cy) = three_friends()
    cy_id = player_id(cy, id)
    cy.send(Server.players.leave(id))
    expect ann.send(Server.players.make_host(id, cy_id)) fails e and e.kind is :invalid
    expect ann.send(Server.players.leave(id)) fails e and e.message.contains("else the host")
    ann.send(Server.players.make_host(id, player_id(bo, id)))
    ann.send(Server.players.leave(id))
    expect names(bo, id) == ["Bo"] and bo.send(Server.bracelets.one(id)).is_host
  })
}

test "of three people who race for the last seat, one gets it" {
  play(() => {
    (id, ann, _, _) = three_friends()
    for n in 4..=11 { _ = seat(ann, id, "player{n}") }
    (code, racers) = (link_code(ann, id), ["di", "ed", "flo"].map(name => joined(name)))
    replies = tasks.map_index(3, i => racers[i].post_call(Server.players.join(code)))
    expect replies.count(reply => reply.contains("already has 12 players")) == 2
    expect names(ann, id).size == 12
  })
}

test "someone who plays fifty bracelets can't start or join another" {
  play(() => {
    ((id, ann, _, _), di) = (three_friends(), joined("di"))
    for _ in 0..50 { _ = start_bracelet(di) }
    expect start_bracelet(di) fails e and e.message.contains("already play 50")
    expect di.send(Server.players.join(link_code(ann, id))) fails e
      and e.message.contains("already play 50")
  })
}

// ## In the middle of a year

test "someone who's removed can't pass the turn, however long it has waited" {
  play(() => {
    (id, ann, bo, _) = three_friends()
    ann.send(Server.giving.begin(id))
    year_id = this_year(bo, id).id
    ann.send(Server.players.remove(id, player_id(bo, id)))
    scenarios.wait(25h)
    expect bo.send(Server.giving.pass(id, year_id)) fails e and e.kind is :not_found
  })
}

test "a giver who leaves takes the year along, unless it has its clue" {
  play(() => {
    (id, ann, bo, cy) = three_friends()
    ann.send(Server.players.make_host(id, player_id(bo, id)))
    has_clue = each(false, true)
    if has_clue { _ = give(ann, id) } else { ann.send(Server.giving.begin(id)) }
    ann.send(Server.players.leave(id))
    expect (cy.send(Server.years.current(id)) is not none) == has_clue
  })
}

test "a giver who leaves and comes back still can't guess" {
  play(() => {
    (id, ann, bo, _) = three_friends()
    (year_id, target) = give(ann, id)
    ann.send(Server.players.make_host(id, player_id(bo, id)))
    ann.send(Server.players.leave(id))
    _ = ann.send(Server.players.join(link_code(bo, id)))
    expect ann.send(Server.guessing.guess(id, year_id, target)) fails e and e.kind is :forbidden
  })
}

test "a year waits for a newcomer, and not for someone who has left" {
  play(() => {
    (id, ann, bo, cy) = three_friends()
    (year_id, _) = give(ann, id)
    di = seat(ann, id, "Di")
    all_guess([bo, cy], id, year_id)
    expect ann.send(Server.years.past(id)).is_empty()
    di.send(Server.players.leave(id))
    expect ann.send(Server.years.past(id))[0].guesses.size == 2
  })
}

test "a guess leaves with its player, and a year with no guessers stays open" {
  play(() => {
    (id, ann, bo, cy) = three_friends()
    (year_id, _) = give(ann, id)
    bo.send(Server.guessing.guess(id, year_id, 0))
    for player in [bo, cy] { player.send(Server.players.leave(id)) }
    expect this_year(ann, id).guessers.is_empty()
    seat(ann, id, "Di").send(Server.guessing.guess(id, year_id, 1))
    expect ann.send(Server.years.past(id))[0].guesses.map(it => it.name) == ["Di"]
  })
}
