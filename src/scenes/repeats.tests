// The host is told of each line that's skipped as a repeat.
import test_tabs { BrowserTab, css }
import server/scenarios { TestClient, wait }
import ../account { joined }
import ../bracelets
import ../corrections { friends_with, pool_of }
import ../main { play }
import ../repeats { scotland, ten_things, two_boats, usual_pool }

with scenarios, test_tabs

fn start_with(host: TestClient, things: Str) -> BrowserTab {
  tab = host.open_tab("/start")
  tab.type("Name", "Cousins")
  tab.paste("Things to guess", things)
  tab.click("Start the bracelet")
  tab
}

fn add_to(host: TestClient, id: Str, things: Str) -> BrowserTab {
  tab = host.open_tab("/bracelets/{id}?show=pool")
  tab.paste("More things", things)
  tab.click("Add to the pool")
  tab
}

test "a host who starts with two boats is told which was skipped, for as long as they need" {
  play(() => {
    tab = start_with(joined("Ann"), "{two_boats}\nFog")
    wait(10m)
    expect tab.is_visible("Skipped 1 line as a repeat: “Bo’s boat”.")
    tab.click("Pool")
    expect tab.texts(css(".things li")) == ["Bo's boat", "Drum", "Fog", "Kite", "Owl", "Tent"]
  })
}

test "a host whose repeats leave too few things is told which they are" {
  play(() => {
    ann = joined("Ann")
    tab = start_with(ann, two_boats)
    reason = "The pool needs 6 different things. Skipped 1 line as a repeat: “Bo’s boat”."
    expect tab.is_visible(reason) and tab.value("Things to guess") == two_boats
    expect ann.send(Server.bracelets.mine()).is_empty()
  })
}

test "a host who adds four repeats is told how many, and the first three" {
  play(() => {
    (id, ann, _, _) = friends_with("{usual_pool}\nİzmir\nışık\nIce cream")
    tab = add_to(ann, id, "izmir\nIŞIK\nIce\u{2011}cream\nIce–cream\nIcecream\nOwls")
    expect tab.is_visible("Added 2 things.") and tab.is_visible("11 things to guess")
    expect tab.is_visible(
      "Skipped 4 lines as repeats: “izmir”, “IŞIK”, “Ice\u{2011}cream” and 1 more."
    )
  })
}

test "nothing is said to be skipped until something is" {
  play(() => {
    tab = start_with(joined("Ann"), ten_things)
    tab.click("Pool")
    expect tab.is_visible("10 things to guess") and not tab.screen().contains("Skipped")
    tab.paste("More things", scotland)
    tab.click("Add to the pool")
    expect tab.is_visible("There was nothing new to add.")
    expect tab.is_visible("Skipped 1 line as a repeat: “{scotland}”.")
  })
}
