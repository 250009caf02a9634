// Which lines repeat a thing in the pool, on starting, adding and correcting.
import tasks
import server/scenarios
import ./account { joined }
import ./helpers/games { pool_of, start_bracelet, three_friends }
import ./helpers/samples { scotland, ten_things, two_boats, usual_pool }
import ./main { play }
import ./pools

with scenarios

test "two boats that differ by an apostrophe are one thing" {
  play(() => {
    expect start_bracelet(joined("Ann"), things: two_boats) fails e
      and e.message == "The pool needs 6 different things. Skipped 1 line as a repeat: “Bo’s boat”."
  })
}

test "the first of them is the one that's kept" {
  play(() => {
    (id, ann, _, _) = three_friends("{two_boats}\nFog")
    expect pool_of(ann, id) == "Bo's boat\nOwl\nKite\nTent\nDrum\nFog"
  })
}

test "another i or a dash doesn't make a new thing, though a lost space or a plural does" {
  play(() => {
    first = "{usual_pool}\nİzmir\nışık\nIce cream"
    (id, ann, _, _) = three_friends(first)
    lines = "izmir\nIŞIK\nIce\u{2011}cream\nIce–cream\nIcecream\nOwls"
    expect ann.send(Server.pools.add(id, lines)).count == 2
    expect pool_of(ann, id) == "{first}\nIcecream\nOwls"

    expect ann.send(Server.pools.correct(id, "Kite", "izmir")) fails e
      and e.message == "The pool already has “İzmir”."
    ann.send(Server.pools.correct(id, "İzmir", "Izmir"))
    expect pool_of(ann, id) == "{usual_pool}\nIzmir\nışık\nIce cream\nIcecream\nOwls"
  })
}

test "three flags make three things, and what can't be seen still makes none" {
  play(() => {
    (id, ann, _, _) = three_friends(ten_things)
    expect pool_of(ann, id) == ten_things
    for line in [scotland, "OWL", "K\u{200b}ite"] {
      expect ann.send(Server.pools.add(id, line)).count == 0
    }
  })
}

test "a thing can be corrected to 25 beside 2⁵" {
  play(() => {
    (id, ann, _, _) = three_friends("{usual_pool}\n2⁵")
    ann.send(Server.pools.correct(id, "Kite", "25"))
    expect pool_of(ann, id) == "Owl\n25\nTent\nDrum\nFog\nSoup\n2⁵"
  })
}

test "of two boats that are added at once, one joins and the other is said to be skipped" {
  play(() => {
    (id, ann, _, _) = three_friends(usual_pool)
    boats = ["Bo's boat", "Bo’s boat"]
    simulate(only: [], () => {
      replies = tasks.map_index(2, i => ann.send(Server.pools.add(id, boats[i])))
      first = replies.find_where(reply => reply.count == 1) else panic("one of them joins")
      expect pool_of(ann, id) == "{usual_pool}\n{boats[first]}"
      expect replies[1 - first].repeats_notice
        == "Skipped 1 line as a repeat: “{boats[1 - first]}”."
    })
  })
}
