import server/scenarios
import ./helpers/games { all_guess, give, three_friends }
import ./main { play }
import ./years

test "only its giver tells a year's story, and not while it could be a hint" with scenarios {
  play(() => {
    (id, ann, bo, cy) = three_friends()
    (year_id, _) = give(ann, id)
    telling = Server.stories.tell(id, 1, Edit.of("", "It's warm inside."))
    expect ann.send(telling) fails e and e.kind is :forbidden
    all_guess([bo, cy], id, year_id)
    expect bo.send(telling) fails e and e.kind is :forbidden
    _ = ann.send(telling)
    expect bo.send(Server.years.past(id))[0].story == "It's warm inside."

    expect ann.send(Server.stories.tell(id, 1, Edit.of("", "From an old screen."))) fails _
    for number in [0, 2, Int.min_value()] {
      expect ann.send(Server.stories.tell(id, number, Edit.of("", "No."))) fails e
        and e.kind is :forbidden
    }
  })
}
