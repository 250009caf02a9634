import server/scenarios { TestClient }
import ./account { joined, signed_in }
import ./giving
import ./guessing
import ./helpers/games { give, play_year, this_year, three_friends }
import ./main { play }
import ./stories
import ./years

fn statuses(players: [TestClient]) -> List<Status> {
  players.map(player => player.send(Server.bracelets.mine())[0].status)
}

test "each player is told whether a bracelet is waiting for them" with scenarios {
  play(() => {
    (id, ann, bo, cy) = three_friends()
    everyone = [ann, bo, cy]
    expect statuses(everyone) == [:between_years, :between_years, :between_years]
    ann.send(Server.giving.begin(id))
    expect statuses(everyone) == [:your_clue, :their_clue, :their_clue]
    year_id = this_year(ann, id).id
    ann.send(Server.giving.give_clue(id, year_id, "soft", ["soft"]))
    bo.send(Server.guessing.guess(id, year_id, 0))
    expect statuses(everyone) == [:their_guesses, :their_guesses, :your_guess]
  })
}

test "a bracelet can be deleted in the middle of a year" with scenarios {
  play(() => {
    (id, ann, bo, cy) = three_friends()
    _ = play_year(id, [ann, bo, cy])
    _ = ann.send(Server.stories.tell(id, 1, calls.Edit.of("", "Well…")))
    (second, _) = give(bo, id, "loud")
    cy.send(Server.guessing.guess(id, second, 0))
    ann.send(Server.bracelets.delete(id))
    expect cy.send(Server.bracelets.mine()).is_empty()
  })
}

test "a stranger finds nothing, and nor does the site's admin" with scenarios {
  play(() => {
    (id, ann, _, _) = three_friends()
    ann.send(Server.giving.begin(id))
    scenarios.wait(25h)  // Any player could now pass the turn.
    for outsider in [joined("Mal"), signed_in("admin")] {
      expect outsider.send(Server.bracelets.mine()).is_empty()
      expect outsider.send(Server.bracelets.one(id)) fails e and e.kind is :not_found
      expect outsider.send(Server.years.current(id)) fails e and e.kind is :not_found
      expect outsider.send(Server.years.past(id)) fails e and e.kind is :not_found
      expect outsider.send(Server.giving.pass(id, 1)) fails e and e.kind is :not_found
    }
  })
}
