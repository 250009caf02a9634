// Searching the years and the dictionary.
import test_tabs { BrowserTab, css }
import server/scenarios { wait }
import /share/words { Word }
import ../helpers/games { give, play_year, play_years, three_friends }
import ../helpers/samples { ten_charms, usual_pool }
import ../main { play }

with scenarios, test_tabs

// Ann's page, after this many years with an anniversary every three. She, Bo and Cy give in turn.
fn after_years(count: Size) -> BrowserTab {
  (id, ann, bo, cy) = three_friends(usual_pool, interval: 3)
  play_years(id, [ann, bo, cy], ten_charms[..count])
  ann.open_tab("/bracelets/{id}")
}

fn years_found(tab: BrowserTab, search: Str) -> List<Text> {
  tab.type("Search the years", search)
  wait(1s)
  tab.texts(css("td .link"))
}

fn charms_found(tab: BrowserTab, search: Str) -> List<Text> {
  tab.type("Search the dictionary", search)
  wait(1s)
  tab.texts(css("td .tag"))
}

test "a year is found by its name, and by its anniversary mark" {
  play(() => {
    tab = after_years(4)
    tab.click("Years")
    expect years_found(tab, "Year 2") == ["Year 2"]
    expect years_found(tab, "Anniversary") == ["Year 3"]
  })
}

test "a charm is found by when it was added, and by whom" {
  play(() => {
    tab = after_years(4)
    tab.click("Dictionary")
    expect charms_found(tab, "Bo") == ["hush"]
    expect charms_found(tab, "Year 3") == ["glow"]
    expect charms_found(tab, "At the start") == ["warm", "tall", "night"]
    expect charms_found(tab, "0").is_empty()
  })
}

// Ann's dictionary and Cy's, once Cy has given year 3's clue and wrapped "feather".
fn dictionaries_with_a_parcel() -> (BrowserTab, BrowserTab) {
  (id, ann, bo, cy) = three_friends(usual_pool, interval: 3)
  play_years(id, [ann, bo, cy], ten_charms[..2])
  _ = give(cy, id, "feather")
  address = "/bracelets/{id}?show=dictionary"
  (ann.open_tab(address), cy.open_tab(address))
}

test "a wrapped charm is found by when it was added, and only its giver finds it by its word" {
  play(() => {
    (anns, cys) = dictionaries_with_a_parcel()
    expect charms_found(anns, "feather").is_empty()
    expect charms_found(anns, "This year") == ["wrapped"]
    expect charms_found(cys, "feather") == ["feather (wrapped)"]
    expect charms_found(cys, "This year") == ["feather (wrapped)"]
  })
}

test "both tables sort their years by number" {
  play(() => {
    tab = after_years(10)
    for target in ["Years", "Year"] { tab.click(target) }
    expect years_found(tab, "") == List.filled_by(10, i => "Year {i + 1}")
    for target in ["Dictionary", "Added", "Added"] { tab.click(target) }
    expect charms_found(tab, "")[..10].join(" ") == ten_charms.reversed().join(" ")
  })
}

// The dictionary's charms, once this column's heading has been pressed.
fn sorted_by(tab: BrowserTab, column: Str) -> Text {
  tab.click(column)
  charms_found(tab, "").join(" ")
}

test "someone else's wrapped word sorts last either way, and the first three charms tie on Added" {
  play(() => {
    (anns, cys) = dictionaries_with_a_parcel()
    expect sorted_by(anns, "Charm") == "hush night salt tall warm wrapped"
    expect sorted_by(anns, "Charm") == "warm tall salt night hush wrapped"
    expect sorted_by(cys, "Charm") == "feather (wrapped) hush night salt tall warm"
    expect sorted_by(anns, "Added") == "warm tall night salt hush wrapped"
    expect sorted_by(anns, "Added") == "wrapped hush salt warm tall night"
  })
}

// The texts of `part` in the table's row at this position.
fn shown_in(tab: BrowserTab, row: Size, part: Str) -> List<Text> {
  tab.texts(css("tbody tr:nth-child({row + 1}) {part}"))
}

// Each year's clue is the charm before its own, and Cy always guesses wrong. The last is left open.
fn during_year(number: Size) -> BrowserTab {
  (id, ann, bo, cy) = three_friends(usual_pool, interval: 3)
  friends = [ann, bo, cy]
  for i, charm in ten_charms[..number] {
    clue = Word.of(if i == 0 { "warm" } else { ten_charms[i - 1] }) else never
    if i < number - 1 {
      _ = play_year(id, friends, charm, [clue], wrong: [cy])
    } else {
      _ = give(friends[i % 3], id, charm, [clue])
    }
  }

  ann.open_tab("/bracelets/{id}")
}

test "every year is found by each of its cells, apart from its count of guesses" {
  set_time_limit(2m)
  play(() => {
    tab = during_year(7)
    tab.click("Years")
    rows = List.filled_by(6, row => shown_in(tab, row, ":is(td:not(:has(.medal)), .medal)"))
    for cells in rows {
      expect cells.size == 6
      for cell in cells { expect years_found(tab, cell).has(cells[0]) }
      expect years_found(tab, cells.join(" ")) == [cells[0]]
    }
  })
}

test "every charm is found by its word, its meanings, its mistakes and its origin" {
  set_time_limit(2m)
  play(() => {
    tab = during_year(5)
    tab.click("Dictionary")
    parts = ":is(.tag, .entry-meanings .link, .mistakes .muted, .added .muted)"
    for cells in List.filled_by(8, row => shown_in(tab, row, parts)) {
      expect cells.size >= 3
      for cell in cells { expect charms_found(tab, cell).has(cells[0]) }
      expect charms_found(tab, cells.join(" ")) == [cells[0]]
    }
  })
}
