import server/scenarios { TestClient }
import ./guessing
import ./helpers/games { give, other_than, this_year, three_friends }
import ./main { play }

with scenarios

test "a year is played, and its secrets come out with the last guess" {
  play(() => {
    (id, ann, bo, cy) = three_friends()
    (year_id, target) = give(ann, id, "soft", ["night", "soft"])
    bo.send(Server.guessing.guess(id, year_id, target))
    expect this_year(bo, id).own_guess == target and this_year(bo, id).target is none
    open = this_year(cy, id)
    expect open.target is none and open.own_guess is none and open.clue == ["night", "soft"]
    expect open.guessers.map(it => "{it.name} {it.has_guessed}") == ["Bo true", "Cy false"]
    expect cy.send(Server.years.past(id)).is_empty()

    cy.send(Server.guessing.guess(id, year_id, other_than(target)))
    expect cy.send(Server.years.current(id)) is none
    expect cy.send(Server.years.past(id)) == [
      Memory {
        number: 1,
        is_anniversary: false,
        story: "",
        is_own: false,
        giver: "Ann",
        new_charm: "soft",
        candidates: open.candidates,
        clue: ["night", "soft"],
        target,
        target_now: open.candidates[target],
        guesses: [
          NamedGuess { name: "Bo", place: target },
          NamedGuess { name: "Cy", place: other_than(target) },
        ],
      },
    ]
  })
}
