import test_tabs { BrowserTab, css }
import server/scenarios { TestClient, kill, start, wait }
import ../guessing
import ../helpers/games { all_guess, friends_after, give, play_year, play_years, seat, this_year }
import ../helpers/samples { seven_charms }
import ../main { play }
import ../players

with scenarios, test_tabs

test "an anniversary's form says that the new charm can't be jingled, and doesn't offer it" {
  play(() => {
    (id, _, bo, _) = friends_after(4)
    tab = bo.open_tab("/bracelets/{id}")
    tab.click("Begin year 5")
    expect tab.is_visible(
      "Your new charm will be wrapped until the reveal, so you can't jingle it this year."
    )
    tab.type("1. Add this year's charm", "feather")
    expect tab.texts(css("form button .charm")) == seven_charms and tab.is_disabled("Give the clue")
    for target in ["night", "hush", "Give the clue", "Jingle"] { tab.click(target) }
    expect tab.texts(css(".clue .charm")) == ["night", "hush"]
    expect tab.texts(css(".chain-link:has(.parcel)")) == ["feather wrapped"]
  })
}

test "the form's parcel is bare until something is typed, and then has that on its label" {
  play(() => {
    (id, _, bo, _) = friends_after(4)
    tab = bo.open_tab("/bracelets/{id}")
    tab.click("Begin year 5")
    for typed in ["", "feather", "two words", " "] {
      tab.type("1. Add this year's charm", typed)
      is_bare = typed.is_blank()
      expect tab.count(css(".parcel[aria-label='A parcel']")) == if is_bare { 1 } else { 0 }
      expect tab.texts(css(".parcel-label")).join("") == typed.trim()
    }
  })
}

// Looks at the home screen, the play screen and the dictionary. `word` is "" for a bare parcel.
fn expect_parcel(player: TestClient, id: Str, word: Str) -> BrowserTab {
  tab = player.open_tab("/")
  expect tab.is_visible("8 charms") and tab.texts(css(".charm")) == ["glow", "far", word]
  expect tab.count(css(".chain-link:last-child .parcel")) == 1 and tab.is_visible("wrapped")
  tab.click("Cousins")
  expect tab.texts(css("[aria-label='The bracelet'] .charm")) == seven_charms + [word]
  expect tab.count(css(".chain-link:last-child .parcel")) == 1 and tab.is_visible("wrapped")
  expect not tab.is_visible("new")
  tab.click("Dictionary")
  tag: Text = if word.is_empty() { "wrapped" } else { "{word} (wrapped)" }
  expect tab.texts(css("td .tag")) == seven_charms + [tag]
  expect tab.texts(css("td.added .muted")).last() == "This year"
  tab
}

test "the giver sees the wrapped word, and the others a parcel, even after a restart" {
  play(() => {
    (id, ann, bo, cy) = friends_after(4)
    _ = give(bo, id, "feather", ["night", "hush"])
    di = seat(ann, id, "Di")
    if each(false, true) {
      kill()
      start([])
    }

    expect expect_parcel(bo, id, "feather").received_text().contains("feather")
    for player in [ann, cy, di] {
      expect not expect_parcel(player, id, "").received_text().contains("feather")
    }
  })
}

test "the host is told why the pool has to wait, and can send the same things after the reveal" {
  play(() => {
    (id, ann, bo, cy) = friends_after(4)
    (year_id, _) = give(bo, id, "feather")
    tab = ann.open_tab("/bracelets/{id}?show=pool")
    for thing in ["Feather boa", "Canoe"] {
      tab.type("More things", thing)
      tab.click("Add to the pool")
      expect tab.is_visible(
        "A charm is wrapped, and a new thing might match it. Add things after the reveal."
      )
    }

    all_guess([ann, cy], id, year_id)
    wait(3s)
    tab.click("Add to the pool")
    expect tab.is_visible("Added 1 thing.")
  })
}

test "the reveal unwraps the charm of a giver who has left, and it's then like any other" {
  play(() => {
    (id, ann, bo, cy) = friends_after(4)
    (year_id, place) = give(bo, id, "feather", ["night", "hush"])
    target = this_year(bo, id).candidates[place]
    bo.send(Server.players.leave(id))
    ann.send(Server.guessing.guess(id, year_id, place))
    tab = ann.open_tab("/bracelets/{id}")
    expect tab.count(css(".parcel")) == 1 and not tab.has_text(css(".score"), "anniversar")
    for button in ["Close the guessing", "Reveal the target"] { tab.click(button) }
    expect tab.is_visible("Bo's parcel held “feather”") and tab.count(css(".parcel")) == 0
    expect tab.texts(css(".recap .badge")) == ["Anniversary", "Golden"]
    expect tab.is_visible("5 of 5 years golden · 9 of 9 guesses right · 1 of 1 anniversary golden")

    tab.click("Years")
    expect tab.texts(css("td:has(.anniversary)")) == ["{target} Anniversary"]
    tab.click("Dictionary")
    expect tab.texts(css(".entry-meanings"))[2..] == [
      "{target} with hush Anniversary",
      "nothing yet",
      "{target} with night Anniversary",
      "nothing yet",
      "nothing yet",
      "nothing yet",
    ]
    expect tab.count(css(".entry-meanings .anniversary")) == 2
    expect tab.texts(css("td.added .muted")).last() == "Year 5, by Bo"

    cys = cy.open_tab("/bracelets/{id}")
    cys.click("Begin year 6")
    cys.type("1. Add this year's charm", "feathers")
    expect cys.is_visible("“feathers” matches the charm “feather”.")
    cys.type("1. Add this year's charm", "sky")
    cys.click(css("form button", text: "feather"))
    for button in ["Give the clue", "Jingle"] { cys.click(button) }
    expect cys.texts(css(".clue .charm")) == ["feather"]
  })
}

test "an anniversary that isn't golden counts in the score as any year does" {
  play(() => {
    (id, ann, bo, cy) = friends_after(2, interval: 3)
    _ = play_year(id, [ann, bo, cy], "feather", wrong: [bo])
    play_years(id, [ann, bo, cy], ["four", "five", "six"])
    tab = ann.open_tab("/bracelets/{id}")
    expect tab.is_visible(
      "5 of 6 years golden · 11 of 12 guesses right · 1 of 2 anniversaries golden"
    )
    tab.click("Unwrap it again")
    expect tab.texts(css(".unwrapping .charm")) == ["six"]
  })
}
