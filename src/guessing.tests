import tasks
import server/scenarios { wait }
import ./giving
import ./helpers/games { give, this_year, three_friends }
import ./main { play }
import ./years

with scenarios

test "nobody guesses before the clue or after the reveal, and the giver never does" {
  play(() => {
    (id, ann, bo, cy) = three_friends()
    ann.send(Server.giving.begin(id))
    year_id = this_year(ann, id).id
    guessing = Server.guessing.guess(id, year_id, 2)
    expect bo.send(guessing) fails e and e.message == "Wait for the clue before you guess."
    ann.send(Server.giving.give_clue(id, year_id, "soft", ["soft"]))
    expect ann.send(guessing) fails e and e.message == "You're the giver, so you can't guess."
    expect ann.send(Server.guessing.close(id, year_id)) fails e
      and e.message == "Nobody has guessed yet."
    bo.send(guessing)
    ann.send(Server.guessing.close(id, year_id))
    expect cy.send(guessing) fails e and e.message == "Too late: the game has moved on."
  })
}

test "a changed guess counts once, and none carries over to the next year" {
  play(() => {
    (id, ann, bo, cy) = three_friends()
    (first, _) = give(ann, id)
    cy.send(Server.guessing.guess(id, first, 1))
    cy.send(Server.guessing.guess(id, first, 4))
    bo.send(Server.guessing.guess(id, first, 2))
    expect ann.send(Server.years.past(id))[0].guesses.map(it => it.place) == [2, 4]
    _ = give(bo, id, "loud")
    expect cy.send(Server.guessing.guess(id, first, 3)) fails e
      and e.message.starts_with("Too late")
    expect this_year(cy, id).own_guess is none
  })
}

test "any player may close the guessing a day after the clue, however long that took" {
  play(() => {
    (id, ann, bo, _) = three_friends()
    ann.send(Server.giving.begin(id))
    year_id = this_year(ann, id).id
    wait(25h)
    expect this_year(bo, id).may_hurry
    ann.send(Server.giving.give_clue(id, year_id, "soft", ["soft"]))
    bo.send(Server.guessing.guess(id, year_id, 0))
    wait(24h - 1m)
    expect not this_year(bo, id).may_hurry
    expect bo.send(Server.guessing.close(id, year_id)) fails e and e.kind is :forbidden
    wait(1m)
    bo.send(Server.guessing.close(id, year_id))
    expect bo.send(Server.years.past(id)).size == 1
  })
}

test "two last guesses at once both count, and close the year once" {
  play(() => {
    (id, ann, bo, cy) = three_friends()
    ((year_id, _), guessers) = (give(ann, id), [bo, cy])
    simulate(only: [], () => {
      _ = tasks.map_index(2, i => guessers[i].post_call(Server.guessing.guess(id, year_id, 3)))
      expect ann.send(Server.years.past(id)).map(it => it.guesses.size) == [2]
    })
  })
}

test "a year is closed once, even if the server crashes or its disk fails" {
  set_time_limit(2m)
  play(() => {
    (id, ann, bo, cy) = three_friends()
    (year_id, target) = give(ann, id)
    bo.send(Server.guessing.guess(id, year_id, 0))
    same_call = cy.with_header("idempotency-key", "last-guess")
    _ = simulate(() => same_call.post_call(Server.guessing.guess(id, year_id, 1)))
    same_call.send(Server.guessing.guess(id, year_id, 1))
    expect ann.send(Server.years.past(id)).map(it => (it.target, it.guesses.size)) == [(target, 2)]
  })
}
