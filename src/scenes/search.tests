// Searching the years and the dictionary.
import test_tabs { BrowserTab, css }
import server/scenarios { wait }
import ../anniversaries { play_years }
import ../corrections { friends_with }
import ../main { play }
import ../repeats { usual_pool }

with scenarios, test_tabs

const ten_charms: [Str] = ["salt", "hush", "glow", "far", "red", "wet", "big", "old", "shy", "tin"]

// Ann's page, after this many years with an anniversary every three. She, Bo and Cy give in turn.
fn after_years(count: Size) -> BrowserTab {
  (id, ann, bo, cy) = friends_with(usual_pool)
  ann.send(Server.anniversaries.choose(id, 3))
  play_years(id, [ann, bo, cy], ten_charms[..count])
  ann.open_tab("/bracelets/{id}")
}

fn years_found(tab: BrowserTab, search: Str) -> List<Text> {
  tab.type("Search the years", search)
  wait(1s)
  tab.texts(css("td .link"))
}

fn charms_found(tab: BrowserTab, search: Str) -> List<Text> {
  tab.type("Search the dictionary", search)
  wait(1s)
  tab.texts(css("td .tag"))
}

test "a year is found by its name, and by its anniversary mark" {
  play(() => {
    tab = after_years(4)
    tab.click("Years")
    expect years_found(tab, "Year 2") == ["Year 2"]
    expect years_found(tab, "Anniversary") == ["Year 3"]
  })
}

test "a charm is found by when it was added, and by whom" {
  play(() => {
    tab = after_years(4)
    tab.click("Dictionary")
    expect charms_found(tab, "Bo") == ["hush"]
    expect charms_found(tab, "Year 3") == ["glow"]
    expect charms_found(tab, "At the start") == ["warm", "tall", "night"]
    expect charms_found(tab, "0").is_empty()
  })
}

test "both tables sort their years by number" {
  play(() => {
    tab = after_years(10)
    for target in ["Years", "Year"] { tab.click(target) }
    expect years_found(tab, "") == List.filled_by(10, i => "Year {i + 1}")
    for target in ["Dictionary", "Added", "Added"] { tab.click(target) }
    expect charms_found(tab, "")[..10].join(" ") == ten_charms.reversed().join(" ")
  })
}
