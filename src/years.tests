import server/scenarios { TestClient }
import ./main { play }
import ./players { three_friends }
import ./giving
import ./guessing

with scenarios

pub fn this_year(player: TestClient, id: Str) -> ThisYear {
  player.send(Server.years.current(id)) else panic("no year is open")
}

// Begins a year, which has to be `giver`'s, and gives its clue. Returns its id and its target.
pub fn give(
  giver: TestClient,
  id: Str,
  charm: Str = "soft",
  clue: List<Word> = ["warm"],
) -> (Int, Place) {
  giver.send(Server.giving.begin(id))
  open = this_year(giver, id)
  giver.send(Server.giving.give_clue(id, open.id, charm, clue))
  (open.id, open.target else panic("a giver sees the target"))
}

pub fn other_than(place: Place) -> Place { (place + 1) % 6 }

test "a year is played, and its secrets come out with the last guess" {
  play(() => {
    (id, ann, bo, cy) = three_friends()
    (year_id, target) = give(ann, id, "soft", ["night", "soft"])
    bo.send(Server.guessing.guess(id, year_id, target))
    expect this_year(bo, id).own_guess == target and this_year(bo, id).target is none
    open = this_year(cy, id)
    expect open.target is none and open.own_guess is none and open.clue == ["night", "soft"]
    expect open.guessers.map(it => "{it.name} {it.has_guessed}") == ["Bo true", "Cy false"]
    expect cy.send(Server.years.past(id)).is_empty()

    cy.send(Server.guessing.guess(id, year_id, other_than(target)))
    expect cy.send(Server.years.current(id)) is none
    expect cy.send(Server.years.past(id)) == [
      Memory {
        number: 1,
        is_anniversary: false,
        story: "",
        is_own: false,
        giver: "Ann",
        new_charm: "soft",
        candidates: open.candidates,
        clue: ["night", "soft"],
        target,
        target_now: open.candidates[target],
        guesses: [
          NamedGuess { name: "Bo", place: target },
          NamedGuess { name: "Cy", place: other_than(target) },
        ],
      },
    ]
  })
}
