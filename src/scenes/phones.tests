// The page fits any window from 320 pixels wide.
import calls
import test_tabs { BrowserTab, css }
import server/scenarios { TestClient, anonymous, as_user, becomes_true, checkpoint }
import ../account { mailed_code, signed_in }
import ../bracelets
import ../giving
import ../guessing
import ../helpers/games { friends_after, link_code, other_than, play_years, this_year }
import ../main { play }
import ../players
import ../stories

with scenarios, test_tabs

const tab_names: [Str] = ["play", "dictionary", "years", "pool", "players"]

test "on a small phone, all of Sign out shows, and no screen scrolls sideways" {
  set_time_limit(3m)
  play(() => {
    (id, ann, _, _) = friends_after(4, interval: 3)
    tab = ann.open_tab("/")
    addresses: List<Text> = ["/", "/start"]
    for address in addresses + tab_names.map(name => "/bracelets/{id}?show={name}") {
      tab.visit(address)
      for width in [320, 360, 390] {
        tab.resize(width, 700)
        box = tab.bounding_box("Sign out")
        expect box.x >= 0.0 and box.x + box.width <= F64(width)
        expect not tab.overflows_horizontally(css("html"))
      }
    }
  })
}

// On both sides of each width at which the layout changes, and between them.
const widths = [320, 360, 390, 480, 640, 641, 768, 769, 830, 1024, 1280]

fn expect_to_fit(tab: BrowserTab, screen: Str) {
  for width in widths {
    tab.resize(width, 700)
    var misfits = List<Text>()
    for part in ["html", ".shell > header", "dialog[open]", ":has(> table)"] {
      if tab.count(css(part)) > 0 and tab.overflows_horizontally(css(part)) { misfits.push(part) }
    }

    expect (screen, width, misfits) == (screen, width, [])
  }
}

fn expect_every_tab_to_fit(tab: BrowserTab, id: Str) {
  for name in tab_names {
    tab.visit("/bracelets/{id}?show={name}")
    expect_to_fit(tab, name)
  }
}

// The longest that each text may be, in a wide letter and with nowhere to break. `end` tells two
// apart.
fn longest(size: Size, end: Str) -> Text { "W".repeat(size - end.size) + end }

fn joined_with_longest_name(letter: Str) -> TestClient {
  (name, mailbox, since) = (longest(100, letter), longest(60, letter), checkpoint())
  email = "{mailbox}@example.com"
  _ = anonymous().post_call(Server.account.join(name, email, "a-password", none))
  with_code = Server.account.join(name, email, "a-password", mailed_code(mailbox, since))
  as_user(letter).with_login(anonymous().post_call(with_code))
}

// Returns the id, the host and the other player of a bracelet with an anniversary every 3 years.
fn widest_bracelet() -> (Text, TestClient, TestClient) {
  (ann, bo) = (joined_with_longest_name("a"), joined_with_longest_name("b"))
  charms = List.filled_by(3, i => longest(20, "{i}"))
  things = List.filled_by(6, i => longest(40, "{i}")).join("\n")
  id = ann.send(Server.bracelets.start(longest(60, ""), charms, things, anniversary_interval: 3)).id
  _ = bo.send(Server.players.join(link_code(ann, id)))
  (id, ann, bo)
}

test "every stage of a game fits at every width, with the longest names, charms and things" {
  set_time_limit(5m)
  play(() => {
    (id, ann, bo) = widest_bracelet()
    tabs = [ann.open_tab("/"), bo.open_tab("/")]
    expect_every_tab_to_fit(tabs[0], id)
    first_charm = longest(20, "0")
    for year in 1..=3 {
      (giver, guesser) = if year == 2 { (copy bo, copy ann) } else { (copy ann, copy bo) }
      (givers, guessers) = (tabs[(year + 1) % 2], tabs[year % 2])
      giver.send(Server.giving.begin(id))
      for tab in tabs { tab.visit("/bracelets/{id}") }
      givers.click(first_charm)
      for typed in [longest(200, ""), longest(20, "1"), longest(20, "x{year}")] {
        givers.type("1. Add this year's charm", "")
        givers.paste("1. Add this year's charm", typed)
        expect_to_fit(givers, "the giver's form")
      }

      expect_to_fit(guessers, "the wait for a clue")
      givers.click("Give the clue")
      expect_to_fit(givers, "the clue's confirmation")
      givers.click("Jingle")
      for tab in tabs {
        expect becomes_true(10s, () => tab.is_visible("Hear it jingle"))
        expect_to_fit(tab, "the guessing")
      }

      if year == 3 { expect_every_tab_to_fit(givers, id) }
      open = this_year(giver, id)
      guesser.send(Server.guessing.guess(id, open.id, other_than(open.target else never)))
      _ = giver.send(Server.stories.tell(id, year, calls.Edit.of("", longest(280, ""))))
    }

    expect_every_tab_to_fit(tabs[0], id)
    tabs[0].click("Remove {longest(100, "b")}")
    expect_to_fit(tabs[0], "a player's removal")
    tabs[0].visit("/bracelets/{id}?show=years")
    tabs[0].click("Year 3")
    expect_to_fit(tabs[0], "a finished year")
  })
}

test "so does every other screen, and what it says of a long line" {
  set_time_limit(5m)
  play(() => {
    (id, ann, _) = widest_bracelet()
    tab = ann.open_tab("/")
    for address in ["/", "/join/{link_code(ann, id)}", "/account", "/nowhere", "/start"] {
      tab.visit(address)
      expect_to_fit(tab, address)
    }

    tab.type("Name", "Wide")
    for i in 1..=3 { tab.paste("Charm {i}", longest(200, "")) }
    tab.paste("Things to guess", "{longest(40, "")}\n".repeat(6))
    tab.click("Start the bracelet")
    expect_to_fit(tab, "a refused start")

    tab.visit("/bracelets/{id}?show=pool")
    tab.paste("More things", "{longest(40, "0")}\n".repeat(6))
    tab.click("Add to the pool")
    tab.click("Correct {longest(40, "1")}")
    tab.type("New name for “{longest(40, "1")}”", longest(40, "2"))
    tab.click("Save")
    expect_to_fit(tab, "a refused correction")

    expect_to_fit(signed_in("admin").open_tab("/people"), "/people")
    for address in ["/", "/forgot-password", "/reset"] {
      expect_to_fit(anonymous().open_tab(address), "a visitor's {address}")
    }
  })
}

test "so do the tables of a whole century, with their many pages" {
  set_time_limit(5m)
  play(() => {
    (id, ann, bo, cy) = friends_after(0, interval: 3)
    for year in 1..=100 { play_years(id, [ann, bo, cy], ["charm{year}"]) }
    expect_every_tab_to_fit(ann.open_tab("/"), id)
  })
}
