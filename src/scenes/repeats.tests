// The host is told of each line that's skipped as a repeat.
import test_tabs { BrowserTab, css }
import server/scenarios { TestClient, wait }
import ../account { joined }
import ../bracelets
import ../helpers/games { pool_of, three_friends }
import ../helpers/samples { scotland, ten_things, two_boats, usual_pool }
import ../main { play }

with scenarios, test_tabs

fn start_with(host: TestClient, things: Str) -> BrowserTab {
  tab = host.open_tab("/start")
  tab.type("Name", "Cousins")
  tab.paste("Things to guess", things)
  tab.click("Start the bracelet")
  tab
}

fn add_to(host: TestClient, id: Str, things: Str) -> BrowserTab {
  tab = host.open_tab("/bracelets/{id}?show=pool")
  tab.paste("More things", things)
  tab.click("Add to the pool")
  tab
}

test "a host who starts with two boats is told which was skipped, for as long as they need" {
  play(() => {
    tab = start_with(joined("Ann"), "{two_boats}\nFog")
    wait(10m)
    expect tab.is_visible("Skipped 1 line as a repeat: “Bo’s boat”.")
    tab.click("Pool")
    expect tab.texts(css(".things li")) == ["Bo's boat", "Drum", "Fog", "Kite", "Owl", "Tent"]
  })
}

test "a pack's thing can repeat one that was typed, and the notice goes when it's dismissed" {
  play(() => {
    tab = joined("Ann").open_tab("/start")
    tab.type("Name", "Cousins")
    tab.type("Things to guess", "owl")
    for button in ["+ Creatures", "Start the bracelet", "Pool"] { tab.click(button) }
    things = tab.texts(css(".things li"))
    expect things.size == 20 and things.has("owl")
    notice = "Skipped 1 line as a repeat: “Owl”."
    expect tab.is_visible(notice)
    tab.click("Dismiss")
    expect not tab.is_visible(notice)
  })
}

test "a host whose repeats leave too few things is told which they are" {
  play(() => {
    ann = joined("Ann")
    tab = start_with(ann, two_boats)
    reason = "The pool needs 6 different things. Skipped 1 line as a repeat: “Bo’s boat”."
    expect tab.is_visible(reason) and tab.value("Things to guess") == two_boats
    expect ann.send(Server.bracelets.mine()).is_empty()
  })
}

test "a host who adds four repeats is told how many, and the first three" {
  play(() => {
    (id, ann, _, _) = three_friends("{usual_pool}\nİzmir\nışık\nIce cream")
    tab = add_to(ann, id, "izmir\nIŞIK\nIce\u{2011}cream\nIce–cream\nIcecream\nOwls")
    expect tab.is_visible("Added 2 things.") and tab.is_visible("11 things to guess")
    expect tab.is_visible(
      "Skipped 4 lines as repeats: “izmir”, “IŞIK”, “Ice\u{2011}cream” and 1 more."
    )
  })
}

test "nothing is said to be skipped until something is" {
  play(() => {
    tab = start_with(joined("Ann"), ten_things)
    tab.click("Pool")
    expect tab.is_visible("10 things to guess") and not tab.screen().contains("Skipped")
    tab.paste("More things", scotland)
    tab.click("Add to the pool")
    expect tab.is_visible("There was nothing new to add.")
    expect tab.is_visible("Skipped 1 line as a repeat: “{scotland}”.")
  })
}

// Few things, so that lines meet. The usual pool has the owl.
table Line   | text: Str   | thing: Str? {
  owl        | "OWL"       | "owl"
  owls       | "Owls"      | "owls"
  boat       | "Bo's boat" | "boat"
  curly_boat | "Bo’s boat" | "boat"
  yo_yo      | "Yo-yo"     | "yo-yo"
  yo_dash_yo | "yo–yo"     | "yo-yo"
  blank      | " "         | none
}

type Lines = List<Line> where it.size <= 12

test "each line either joins the pool or is counted as skipped, whatever the network does" (
  lines: Lines,
  is_starting: Bool,
  loses_reply: Bool,
) {
  set_time_limit(5m)
  var things: List<Str> = ["owl"], joining = List<Str>(), skipped = List<Text>()
  for line in lines {
    thing = line.thing else continue
    if things.has(thing) { skipped.push("“{line.text}”") } else { joining.push(line.text) }
    things.push(thing)
  }

  typed = (["Sled"] + lines.map(line => line.text)).join("\n")
  play(() => {
    (id, ann, _, _) = three_friends(usual_pool)
    tab = ann.open_tab(if is_starting { "/start" } else { "/bracelets/{id}?show=pool" })
    if loses_reply { tab.set_network(:lost_reply(1)) }
    if is_starting {
      tab.type("Name", "Choir")
      tab.paste("Things to guess", "{usual_pool}\n{typed}")
      tab.click("Start the bracelet")
    } else {
      tab.paste("More things", typed)
      tab.click("Add to the pool")
    }

    wait(30s)
    (shown_id, _) = tab.address().cut_last('/').1.map(last => last.cut('?')) else never
    expect pool_of(ann, shown_id) == ([usual_pool, "Sled"] + joining).join("\n")
    told = tab.screen().cut_text("Skipped ").1
    expect (told is none) == skipped.is_empty()
    if told is some(notice) {
      expect notice.starts_with("{skipped.size} line")
      expect notice.contains(": {skipped[..min(3, skipped.size)].join(", ")}")
    }
  })
}

test "a host who goes elsewhere while their lines are on the way is still told" {
  play(() => {
    (id, ann, _, _) = three_friends(usual_pool)
    tab = ann.open_tab("/bracelets/{id}?show=pool")
    tab.paste("More things", "Sled\nOWL")
    tab.set_network(:late_request(5s), only: "pools/add")
    tab.click("Add to the pool")
    tab.click("One Charm a Year")
    wait(10s)
    expect tab.address() == "/" and tab.is_visible("Skipped 1 line as a repeat: “OWL”.")
  })
}
