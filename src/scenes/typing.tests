// What someone has typed isn't lost before they save it or cancel.
import test_tabs { BrowserTab, css }
import server/scenarios { wait }
import ../guessing
import ../main { play }
import ../players { three_friends }
import ../years { give }

with scenarios, test_tabs

test "a thing that's typed while the last ones are on their way stays in the field" {
  play(() => {
    (id, ann, _, _) = three_friends()
    tab = ann.open_tab("/bracelets/{id}?show=pool")
    tab.type("More things", "Kite")
    tab.set_network(:late_request(5s))
    tab.click("Add to the pool")
    tab.type("More things", "Kite\nDrum")
    wait(10s)
    expect tab.is_visible("7 things to guess") and tab.value("More things") == "Kite\nDrum"
  })
}

test "a half-written story is still there after its dialog has been closed" {
  play(() => {
    (id, ann, bo, cy) = three_friends()
    (year_id, _) = give(ann, id)
    for player in [bo, cy] { player.send(Server.guessing.guess(id, year_id, 0)) }
    tab = ann.open_tab("/bracelets/{id}?show=years")
    tab.click("Year 1")
    tab.click(css("dialog button", text: "Say what you were thinking"))
    tab.type("What were you thinking?", "Sea air")
    tab.press("escape")
    tab.click("Year 1")
    expect tab.value("What were you thinking?") == "Sea air"
  })
}
