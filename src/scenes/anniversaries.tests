import test_tabs { css }
import server/scenarios { becomes_true }
import ../account { joined }
import ../anniversaries
import ../giving
import ../helpers/games { friends_after, past_targets, play_years, this_year, three_friends }
import ../main { play }

with scenarios, test_tabs

test "the start screen offers an anniversary every 5 years, and takes another choice" {
  play(() => {
    tab = joined("Ann").open_tab("/start")
    tab.type("Name", "Cousins")
    tab.click("+ Creatures")
    (choice, due) = each(
      ("", "Next anniversary: year 5"),
      ("Every 10 years", "Next anniversary: year 10"),
      ("None", "No anniversaries ahead"),
    )
    if not choice.is_empty() { tab.type("Anniversaries", choice) }
    tab.click("Start the bracelet")
    expect tab.is_visible(due)
  })
}

test "the host changes the choice, and every player sees when the next is due" {
  play(() => {
    (id, ann, bo, _) = three_friends()
    address = "/bracelets/{id}?show=years"
    (anns, bos) = (ann.open_tab(address), bo.open_tab(address))
    expect bos.is_visible("No anniversaries ahead") and not bos.is_visible("Anniversaries")
    anns.type("Anniversaries", "Every 3 years")
    expect becomes_true(5s, () => bos.is_visible("Next anniversary: year 3"))
    anns.reload()
    expect anns.value("Anniversaries") == "3"
    anns.type("Anniversaries", "None")
    expect becomes_true(5s, () => bos.is_visible("No anniversaries ahead"))
  })
}

test "everyone is told of an anniversary, and its three old targets give their years" {
  play(() => {
    (id, ann, bo, cy) = friends_after(4)
    tabs = [ann, bo, cy].map(player => player.open_tab("/bracelets/{id}"))
    expect tabs[0].is_visible("Bo will be the giver. It's an anniversary.")
    tabs[0].click("Begin year 5")
    (dealt, targets) = (this_year(ann, id), past_targets(ann, id))
    expected =
      dealt.candidates.filter_map(thing => "Target in year {(try targets.find(thing)) + 1}")
    expect expected.size == 3
    for has_clue in [false, true] {
      if has_clue {
        bo.send(Server.giving.give_clue(id, dealt.id, "feather", ["night"]))
      }

      scenarios.wait(3s)
      for tab in tabs {
        expect tab.is_visible("Anniversary") and tab.is_visible("Next anniversary: year 10")
        expect tab.texts(css(".earlier-years")) == expected
        for card in tab.texts(css(".candidate:has(.earlier-years)")) {
          expect any i in 0..4 {
            card.starts_with(targets[i]) and card.ends_with("year {i + 1}")
          }
        }
      }
    }
  })
}

test "once all of a pool of six have been targets, an anniversary's every card gives its years" {
  set_time_limit(2m)
  play(() => {
    (id, ann, bo, cy) = three_friends()
    var number = 0
    while Set.of(past_targets(ann, id)).size < 6 or number % 3 != 2 {
      number += 1
      play_years(id, [ann, bo, cy], ["charm{number}"])
    }

    ann.send(Server.anniversaries.choose(id, 3))
    tab = ann.open_tab("/bracelets/{id}")
    tab.click("Begin year {number + 1}")
    targets = past_targets(ann, id)
    expected = this_year(ann, id).candidates.map(thing => {
      years = List.filled_by(number, i => i + 1).filter(year => targets[year - 1] == thing)
      "Target in {if years.size == 1 { "year" } else { "years" }} {years.map(it => "{it}").join(", ")}"
    })

    expect tab.texts(css(".earlier-years")) == expected
  })
}

// A bracelet from before there were anniversaries is read as one whose host has chosen none.
test "a year that began with no anniversaries stays ordinary when the host chooses some" {
  play(() => {
    (id, ann, bo, cy) = friends_after(4, interval: none)
    bo.send(Server.giving.begin(id))
    ann.open_tab("/bracelets/{id}?show=years").type("Anniversaries", "Every 5 years")
    tabs = [ann, bo, cy].map(player => player.open_tab("/bracelets/{id}"))
    tabs[1].type("1. Add this year's charm", "feather")
    for target in ["feather", "Give the clue", "Jingle"] { tabs[1].click(target) }
    scenarios.wait(3s)
    for tab in tabs {
      expect tab.is_visible("Next anniversary: year 10") and not tab.is_visible("Anniversary")
      expect tab.texts(css(".clue .chain-link")) == ["feather new its first jingle"]
    }
  })
}
