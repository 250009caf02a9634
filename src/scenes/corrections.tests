import test_tabs { BrowserTab, css }
import server/scenarios { TestClient, kill, start, wait }
import ../corrections { friends_after_targets }
import ../giving
import ../main { play }
import ../pools
import ../years { this_year }

with scenarios, test_tabs

// Deals year 3 several times over, since one deal might be right by luck. Each time, these are the
// cards that give years.
fn expect_old_targets(host: TestClient, id: Str, cards: [Str]) {
  tab = host.open_tab("/bracelets/{id}")
  tab.click("Begin year 3")
  for _ in 0..4 {
    shown = tab.texts(css(".candidate:has(.earlier-years) > :is(strong, .earlier-years)"))
    expect shown.chunks(2).map(card => card.join(": ")).sorted() == cards.map(it => Text(it))
    host.send(Server.giving.pass(id, this_year(host, id).id))
    wait(3s)
  }
}

test "a thing that's corrected twice comes back with its year, which its old name doesn't have" {
  play(() => {
    (id, ann, bo, _) = friends_after_targets("Lighthuose", "Owl")
    ann.send(Server.pools.correct(id, "Lighthuose", "Lighthous"))
    ann.send(Server.pools.correct(id, "Lighthous", "Lighthouse"))
    kill()
    start([])
    if each(false, true) { expect ann.send(Server.pools.add(id, "Lighthuose")) == 1 }
    expect_old_targets(ann, id, ["Lighthouse: Target in year 1", "Owl: Target in year 2"])

    tab = bo.open_tab("/bracelets/{id}")
    expect tab.texts(css(".chain-link")).has("tall Lighthuose")
    tab.click("Dictionary")
    expect tab.texts(css("tr")).any(row => row.starts_with("tall") and row.contains("Lighthuose"))
    for target in ["Years", "Year 1"] { tab.click(target) }
    expect tab.is_visible("Year 1 was “Lighthuose”")
  })
}

test "a thing that's corrected to a removed thing's name has the years of both" {
  play(() => {
    (id, ann, _, _) = friends_after_targets("Owl", "Owll")
    ann.send(Server.pools.remove(id, "Owl"))
    ann.send(Server.pools.correct(id, "Owll", "Owl"))
    expect_old_targets(ann, id, ["Owl: Target in years 1, 2"])
  })
}
