import test_tabs { BrowserTab, css }
import server/scenarios { TestClient, kill, start, wait }
import ../giving
import ../helpers/games {
  all_guess, friends_after_targets, give, pool_of, this_year, three_friends,
}
import ../helpers/samples { paris_pool }
import ../main { play }
import ../pools

with scenarios, test_tabs

const kite_field = "New name for “Kite”"

fn listed(tab: BrowserTab) -> Text { tab.texts(css(".things li")).join(", ") }

test "the host corrects a thing where it's listed, and the others only see its new name" {
  play(() => {
    (id, ann, bo, _) = three_friends(paris_pool)
    address = "/bracelets/{id}?show=pool"
    (anns, bos) = (ann.open_tab(address), bo.open_tab(address))
    expect bos.count(css(".things :is(button, input)")) == 0
    anns.click("Correct paris")
    field = "New name for “paris”"
    expect anns.value(field) == "paris" and anns.is_focused(field)
    anns.type(field, "  Paris ")
    anns.click("Save")
    wait(3s)
    for tab in [anns, bos] {
      expect listed(tab) == "Drum, Fog, Kite, Owl, Paris, Tent"
      expect tab.is_visible("6 things to guess")
    }
  })
}

test "a correction that's refused says why and keeps the typing, which can then be put right" {
  play(() => {
    (id, ann, _, _) = three_friends(paris_pool)
    tab = ann.open_tab("/bracelets/{id}?show=pool")
    tab.click("Correct Kite")
    too_long = "k".repeat(41)
    mistakes: List<(Text, Text)> = [
      ("owl", "The pool already has “Owl”."),
      ("", "A thing's name can't be blank."),
      ("  ", "A thing's name can't be blank."),
      (too_long, "“{too_long}” needs a word, and at most 40 characters."),
    ]
    for (typed, reason) in mistakes {
      tab.type(kite_field, typed)
      tab.click("Save")
      expect tab.is_visible(reason) and tab.value(kite_field) == typed
      expect pool_of(ann, id) == paris_pool
    }

    name = each("Kite", "Owls")
    tab.type(kite_field, name)
    tab.press_in(kite_field, "enter")
    expect pool_of(ann, id) == paris_pool.replace("Kite", name)
    expect tab.is_visible("Correct {name}") and tab.count(css(".things form")) == 0
  })
}

test "a correction that's canceled saves nothing, and the next starts from the present name" {
  play(() => {
    (id, ann, _, _) = three_friends(paris_pool)
    tab = ann.open_tab("/bracelets/{id}?show=pool")
    tab.click("Correct Kite")
    tab.type(kite_field, "Sled")
    tab.click("Cancel")
    expect listed(tab) == "Drum, Fog, Kite, Owl, paris, Tent" and pool_of(ann, id) == paris_pool
    tab.click("Correct Kite")
    expect tab.value(kite_field) == "Kite"
  })
}

test "a correction of a thing that has gone in another tab is refused, and its typing stays" {
  play(() => {
    (id, ann, _, _) = three_friends("{paris_pool}\nSled")
    address = "/bracelets/{id}?show=pool"
    (first, second) = (ann.open_tab(address), ann.open_tab(address))
    field = "New name for “Drum”"
    first.click("Correct Drum")
    first.type(field, "Drums")
    is_removed = each(true, false)
    if is_removed {
      second.click("Remove Drum")
    } else {
      second.click("Correct Drum")
      second.type(field, "drum")
      second.click("Save")
    }

    wait(3s)
    first.click("Save")
    expect first.is_visible("“Drum” is no longer in the pool under that name.")
    expect first.value(field) == "Drums"
    expect first.is_visible(if is_removed { "6 things to guess" } else { "7 things to guess" })
    first.click("Cancel")
    expect listed(first)
      == "{if is_removed { "" } else { "drum, " }}Fog, Kite, Owl, paris, Sled, Tent"
  })
}

test "a correction that has to wait for the year's end can be saved then, just as it was typed" {
  play(() => {
    (id, ann, bo, cy) = three_friends(paris_pool)
    tab = ann.open_tab("/bracelets/{id}?show=pool")
    tab.click("Correct Kite")
    tab.type(kite_field, "Box kite")
    (year_id, _) = give(ann, id)
    tab.click("Save")
    expect tab.is_visible("“Kite” is a candidate this year, so it has to stay for now.")
    all_guess([bo, cy], id, year_id)
    wait(3s)
    tab.click("Save")
    expect listed(tab) == "Box kite, Drum, Fog, Owl, paris, Tent"
  })
}

test "a correction whose reply is lost is saved once, and isn't taken for a refusal" {
  play(() => {
    (id, ann, _, _) = three_friends(paris_pool)
    tab = ann.open_tab("/bracelets/{id}?show=pool")
    tab.click("Correct Kite")
    tab.type(kite_field, "Sled")
    tab.set_network(:lost_reply(1))
    tab.click("Save")
    wait(30s)
    expect listed(tab) == "Drum, Fog, Owl, paris, Sled, Tent"
  })
}

// Deals year 3 several times over, since one deal might be right by luck. Each time, these are the
// cards that give years.
fn expect_old_targets(host: TestClient, id: Str, cards: [Str]) {
  tab = host.open_tab("/bracelets/{id}")
  tab.click("Begin year 3")
  for _ in 0..4 {
    shown = tab.texts(css(".candidate:has(.earlier-years) > :is(strong, .earlier-years)"))
    expect shown.chunks(2).map(card => card.join(": ")).sorted() == cards.map(it => Text(it))
    host.send(Server.giving.pass(id, this_year(host, id).id))
    wait(3s)
  }
}

test "a thing that's corrected twice comes back with its year, which its old name doesn't have" {
  play(() => {
    (id, ann, bo, _) = friends_after_targets("Lighthuose", "Owl")
    ann.send(Server.pools.correct(id, "Lighthuose", "Lighthous"))
    ann.send(Server.pools.correct(id, "Lighthous", "Lighthouse"))
    kill()
    start([])
    if each(false, true) {
      expect ann.send(Server.pools.add(id, "Lighthuose")).count == 1
    }

    expect_old_targets(ann, id, ["Lighthouse: Target in year 1", "Owl: Target in year 2"])

    tab = bo.open_tab("/bracelets/{id}")
    expect tab.texts(css(".chain-link")).has("tall Lighthuose")
    tab.click("Dictionary")
    expect tab.texts(css("tr")).any(row => row.starts_with("tall") and row.contains("Lighthuose"))
    for target in ["Years", "Year 1"] { tab.click(target) }
    expect tab.is_visible("Year 1 was “Lighthuose”")
  })
}

test "a thing that's corrected to a removed thing's name has the years of both" {
  play(() => {
    (id, ann, _, _) = friends_after_targets("Owl", "Owll")
    ann.send(Server.pools.remove(id, "Owl"))
    ann.send(Server.pools.correct(id, "Owll", "Owl"))
    expect_old_targets(ann, id, ["Owl: Target in years 1, 2"])
  })
}
