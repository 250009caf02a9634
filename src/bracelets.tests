import server/scenarios { TestClient }
import ./game/bracelet { six_things }
import ./main { play }
import ./players { three_friends }
import ./years { this_year }
import ./giving
import ./guessing

// Returns the new bracelet's id.
pub fn start_bracelet(host: TestClient, title: Title = "Cousins") -> Text {
  host.send(Server.bracelets.start(title, ["warm", "tall", "night"], six_things))
}

fn statuses(players: [TestClient]) -> List<Status> {
  players.map(player => player.send(Server.bracelets.mine())[0].status)
}

test "each player is told whether a bracelet is waiting for them" with scenarios {
  play(() => {
    (id, ann, bo, cy) = three_friends()
    everyone = [ann, bo, cy]
    expect statuses(everyone) == [:between_years, :between_years, :between_years]
    ann.send(Server.giving.begin(id))
    expect statuses(everyone) == [:your_clue, :their_clue, :their_clue]
    year_id = this_year(ann, id).id
    ann.send(Server.giving.give_clue(id, year_id, "soft", ["soft"]))
    bo.send(Server.guessing.guess(id, year_id, 0))
    expect statuses(everyone) == [:their_guesses, :their_guesses, :your_guess]
  })
}
