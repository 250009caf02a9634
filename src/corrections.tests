// Correcting a thing's name in the pool.
import tasks
import server/scenarios { TestClient }
import ./giving
import ./helpers/games {
  all_guess, friends_after, friends_after_targets, give, past_targets, play_year, pool_of,
  spare_thing, this_year, three_friends,
}
import ./helpers/samples { numbers, paris_pool }
import ./main { play }
import ./pools
import ./years

with scenarios

test "only the host corrects a thing, even by its capitals in a pool of six" {
  play(() => {
    (id, ann, bo, cy) = three_friends(paris_pool)
    expect bo.send(Server.pools.correct(id, "paris", "Rome")) fails e and e.kind is :forbidden
    ann.send(Server.pools.correct(id, "paris", "  Paris "))
    for player in [copy ann, bo, cy] {
      expect pool_of(player, id) == "Paris\nOwl\nKite\nTent\nDrum\nFog"
    }

    ann.send(Server.giving.begin(id))
    expect this_year(ann, id).candidates.has("Paris")
  })
}

test "a correction that's refused says why, and changes nothing" {
  play(() => {
    (id, ann, _, _) = three_friends("{paris_pool}\nYo-yo")
    (too_long, spelled_too_long) = ("k".repeat(41), "ﷺ".repeat(7))
    mistakes: List<(Text, Text, Text)> = [
      ("Kite", "owl", "The pool already has “Owl”."),
      ("Kite", "yo  YO", "The pool already has “Yo-yo”."),
      ("Kite", "", "A thing's name can't be blank."),
      ("Kite", " \u{a0}\n", "A thing's name can't be blank."),
      ("Kite", too_long, "“{too_long}” needs a word, and at most 40 characters."),
      ("Kite", spelled_too_long, "“{spelled_too_long}” needs a word, and at most 40 characters."),
      ("Kite", "???", "“???” needs a word, and at most 40 characters."),
      ("Kite", "Box\nkite", "A thing's name is one line."),
      ("Kite", "Kite nights", "“Kite nights” can't join the pool, since “night” is a charm."),
      ("kite", "Kites", "“kite” is no longer in the pool under that name."),
      ("Sled", "Sled", "“Sled” is no longer in the pool under that name."),
    ]
    for (thing, name, reason) in mistakes {
      expect ann.send(Server.pools.correct(id, thing, name)) fails e and e.message == reason
      expect pool_of(ann, id) == "{paris_pool}\nYo-yo"
    }
  })
}

test "a thing can keep its name, or take one that differs from another's by a plural or an accent" {
  play(() => {
    (id, ann, _, _) = three_friends(paris_pool)
    longest = "é".repeat(40)
    names: List<(Text, Text)> = [
      ("Kite", "Kite"),
      ("Owls", "Owls"),
      ("Pâris", "Pâris"),
      (" Box \t kite\n", "Box kite"),
      (" {longest} ", longest),
    ]
    (typed, saved) = each(names)
    ann.send(Server.pools.correct(id, "Kite", typed))
    expect pool_of(ann, id) == paris_pool.replace("Kite", saved)
  })
}

test "a thing can be corrected in a full pool" {
  play(() => {
    (id, ann, _, _) = three_friends("Drum\n{numbers(299)}")
    ann.send(Server.pools.correct(id, "Drum", "Drums"))
    expect pool_of(ann, id) == "Drums\n{numbers(299)}"
  })
}

test "during a year, its candidates keep their names, and the other things can be corrected" {
  play(() => {
    (id, ann, _, _) = three_friends("{paris_pool}\nSled")
    ann.send(Server.giving.begin(id))
    dealt = this_year(ann, id)
    if each(false, true) {
      ann.send(Server.giving.give_clue(id, dealt.id, "soft", ["warm"]))
    }

    for thing in dealt.candidates {
      ann.send(Server.pools.correct(id, thing, thing))
      expect ann.send(Server.pools.correct(id, thing, "Canoe")) fails e
        and e.message == "“{thing}” is a candidate this year, so it has to stay for now."
    }

    ann.send(Server.pools.correct(id, spare_thing(ann, id), "Canoe"))
    expect spare_thing(ann, id) == "Canoe" and this_year(ann, id).candidates == dealt.candidates
  })
}

test "while a charm is wrapped, every correction gets the same refusal" {
  play(() => {
    (id, ann, bo, cy) = friends_after(4)
    (year_id, _) = give(bo, id, "feather")
    spare = spare_thing(ann, id)
    for name in ["Feather boa", "Canoe", "Salt", "", spare.upper_ascii(), copy spare] {
      expect ann.send(Server.pools.correct(id, spare, name)) fails e
        and e.message
          == "A charm is wrapped, and a new name might match it. Correct things after the reveal."
    }

    all_guess([ann, cy], id, year_id)
    expect ann.send(Server.pools.correct(id, spare, "Feather boa")) fails e
      and e.message == "“Feather boa” can't join the pool, since “feather” is a charm."
    ann.send(Server.pools.correct(id, spare, "Canoe"))
  })
}

type Rival = same_thing | same_name | matching_charm

test "of a correction and a call that clashes with it, sent at once, just one gets in" {
  play(() => {
    (id, ann, _, _) = three_friends(paris_pool)
    ann.send(Server.giving.begin(id))
    _ = ann.send(Server.pools.add(id, "Canoo\nKayak"))
    rival = match each(Rival.all) {
      :same_thing => Server.pools.correct(id, "Canoo", "Raft")
      :same_name => Server.pools.correct(id, "Kayak", "canoe")
      :matching_charm => Server.giving.give_clue(id, this_year(ann, id).id, "canoes", ["night"])
    }

    simulate(only: [], () => {
      statuses = tasks.map_index(2, i => {
        if i == 0 { return ann.post_call(rival).status() }
        ann.post_call(Server.pools.correct(id, "Canoo", "Canoe")).status()
      })

      expect statuses.sorted() == [200, 400]
    })
  })
}

// ## A corrected thing's years

fn targets_now(player: TestClient, id: Str) -> List<Text> {
  player.send(Server.years.past(id)).map(year => Text(year.target_now))
}

test "an ordinary year leaves out a corrected thing that has been a target" {
  play(() => {
    (id, ann, bo, cy) = three_friends("Tnet\n{numbers(6)}")
    _ = play_year(id, [ann, bo, cy], target: "Tnet")
    ann.send(Server.pools.correct(id, "Tnet", "Tent"))
    ann.send(Server.giving.begin(id))
    for _ in 0..10 {
      dealt = this_year(ann, id)
      expect dealt.candidates.sorted().join("\n") == numbers(6)
      ann.send(Server.giving.pass(id, dealt.id))
    }
  })
}

test "a thing's years follow it when two things swap names, and when it's removed and added" {
  play(() => {
    (id, ann, _, _) = friends_after_targets("Owl", "Kite")
    for (thing, name) in [("Owl", "Spare"), ("Kite", "Owl"), ("Spare", "Kite")] {
      ann.send(Server.pools.correct(id, thing, name))
    }

    ann.send(Server.pools.remove(id, "Kite"))
    _ = ann.send(Server.pools.add(id, "Kite"))
    expect targets_now(ann, id) == ["Kite", "Owl"] and past_targets(ann, id) == ["Owl", "Kite"]
  })
}

test "a removed thing's years are only taken up under its exact name, and then go along" {
  play(() => {
    (id, ann, _, _) = friends_after_targets("Owl", "Owll")
    ann.send(Server.pools.remove(id, "Owl"))
    name = each(Text("Owl"), "owl")
    ann.send(Server.pools.correct(id, "Owll", name))
    ann.send(Server.pools.correct(id, name, "Barn owl"))
    expect targets_now(ann, id) == [if name == "Owl" { "Barn owl" } else { "Owl" }, "Barn owl"]
  })
}

test "a thing and its years are corrected together, even if the server crashes or its disk fails" {
  set_time_limit(2m)
  play(() => {
    (id, ann, bo, cy) = three_friends(paris_pool)
    _ = play_year(id, [ann, bo, cy], target: "paris")
    same_call = ann.with_header("idempotency-key", "correction")
    _ = simulate(() => same_call.post_call(Server.pools.correct(id, "paris", "Paris")))
    same_call.send(Server.pools.correct(id, "paris", "Paris"))
    expect pool_of(bo, id) == paris_pool.replace("paris", "Paris")
    expect targets_now(bo, id) == ["Paris"]
  })
}
