import test_tabs { BrowserTab, css }
import server/scenarios { TestClient, kill, start, wait }
import ../anniversaries { friends_after }
import ../guessing
import ../main { play }
import ../players { seat }
import ../years { give }

with scenarios, test_tabs

const seven_charms: List<Text> = ["warm", "tall", "night", "salt", "hush", "glow", "far"]

test "an anniversary's form says that the new charm can't be jingled, and doesn't offer it" {
  play(() => {
    (id, _, bo, _) = friends_after(4)
    tab = bo.open_tab("/bracelets/{id}")
    tab.click("Begin year 5")
    expect tab.is_visible(
      "Your new charm will be wrapped until the reveal, so you can't jingle it this year."
    )
    tab.type("1. Add this year's charm", "feather")
    expect tab.texts(css("form button .charm")) == seven_charms and tab.is_disabled("Give the clue")
    for target in ["night", "hush", "Give the clue", "Jingle"] { tab.click(target) }
    expect tab.texts(css(".clue .charm")) == ["night", "hush"]
    expect tab.texts(css(".chain-link:has(.parcel)")) == ["feather wrapped"]
  })
}

// Looks at the home screen, the play screen and the dictionary. `word` is "" for a bare parcel.
fn expect_parcel(player: TestClient, id: Str, word: Str) -> BrowserTab {
  tab = player.open_tab("/")
  expect tab.is_visible("8 charms") and tab.texts(css(".charm")) == ["glow", "far", word]
  expect tab.count(css(".chain-link:last-child .parcel")) == 1 and tab.is_visible("wrapped")
  tab.click("Cousins")
  expect tab.texts(css("[aria-label='The bracelet'] .charm")) == seven_charms + [word]
  expect tab.count(css(".chain-link:last-child .parcel")) == 1 and tab.is_visible("wrapped")
  tab.click("Dictionary")
  tag: Text = if word.is_empty() { "wrapped" } else { "{word} (wrapped)" }
  expect tab.texts(css("td .tag")) == seven_charms + [tag]
  expect tab.texts(css("td.added .muted")).last() == "This year"
  tab
}

test "the giver sees the wrapped word, and the others a parcel, even after a restart" {
  play(() => {
    (id, ann, bo, cy) = friends_after(4)
    _ = give(bo, id, "feather", ["night", "hush"])
    di = seat(ann, id, "Di")
    if each(false, true) {
      kill()
      start([])
    }

    expect expect_parcel(bo, id, "feather").received_text().contains("feather")
    for player in [ann, cy, di] {
      expect not expect_parcel(player, id, "").received_text().contains("feather")
    }
  })
}

test "the host is told why the pool has to wait, and can send the same things after the reveal" {
  play(() => {
    (id, ann, bo, cy) = friends_after(4)
    (year_id, _) = give(bo, id, "feather")
    tab = ann.open_tab("/bracelets/{id}?show=pool")
    for thing in ["Feather boa", "Canoe"] {
      tab.type("More things", thing)
      tab.click("Add to the pool")
      expect tab.is_visible(
        "A charm is wrapped, and a new thing might match it. Add things after the reveal."
      )
    }

    for player in [ann, cy] { player.send(Server.guessing.guess(id, year_id, 0)) }
    wait(3s)
    tab.click("Add to the pool")
    expect tab.is_visible("Added 1 thing.")
  })
}
