import test_tabs { css }
import server/scenarios { becomes_true, wait }
import ../bracelets
import ../helpers/games { this_year, three_friends }
import ../main { play }

with scenarios, test_tabs

test "everyone sees the same six cards, and only the giver sees the target" {
  play(() => {
    (id, ann, bo, _) = three_friends()
    (anns, bos) = (ann.open_tab("/bracelets/{id}"), bo.open_tab("/bracelets/{id}"))
    expect bos.is_visible("Ann will be the giver.")
    bos.click("Begin year 1")
    expect becomes_true(5s, () => anns.is_visible("Year 1 is yours"))
    dealt = this_year(ann, id)
    expect bos.texts(css(".candidate strong")).join("|") == dealt.candidates.join("|")
    expect anns.texts(css(".candidate strong")) == bos.texts(css(".candidate strong"))
    expect anns.texts(css(".target strong")).join("|") == dealt.candidates[dealt.target else never]
    expect bos.count(css(".target")) == 0
    expect not bos.is_visible("Give the clue") and not bos.is_visible("Pass the turn")
  })
}

test "a giver is warned of a word that can't be a charm" {
  play(() => {
    (id, ann, _, _) = three_friends()
    tab = ann.open_tab("/bracelets/{id}")
    tab.click("Begin year 1")
    tab.click("warm")
    expect tab.is_disabled("Give the clue")
    for (word, warning) in [
      ("Owls", "“Owls” matches “Owl”, which is in the pool."),
      ("TALL", "“TALL” matches the charm “tall”."),
      ("two words", "A charm is one word, of up to 20 letters or digits."),
    ] {
      tab.type("1. Add this year's charm", word)
      expect tab.is_visible(warning) and tab.is_disabled("Give the clue")
    }
  })
}

test "a clue has up to three charms, in the order picked, whatever the network does" {
  play(() => {
    (id, ann, _, _) = three_friends()
    tab = ann.open_tab("/bracelets/{id}")
    tab.click("Begin year 1")
    tab.type("1. Add this year's charm", "salt")
    for charm in ["night", "salt", "tall"] { tab.click(charm) }
    expect tab.is_disabled("warm")

    // On the way to a longer word, the new charm is the same as another in the clue.
    for word in ["night", "nightly "] { tab.type("1. Add this year's charm", word) }
    for target in ["tall", "warm", "Players", "Play", "Give the clue"] { tab.click(target) }
    tab.set_network(each(:ok, :lost_reply(1), :repeat(5s)))
    tab.click("Jingle")
    wait(45s)
    expect this_year(ann, id).clue == ["night", "nightly", "warm"]
    expect ann.send(Server.bracelets.one(id)).charms == ["warm", "tall", "night", "nightly"]
  })
}

test "a giver passes the turn to the next player" {
  play(() => {
    (id, ann, _, _) = three_friends()
    tab = ann.open_tab("/bracelets/{id}")
    for button in ["Begin year 1", "Pass the turn", "Pass it on"] { tab.click(button) }
    expect tab.is_visible("Year 1: Bo is choosing a charm") and tab.count(css(".target")) == 0
  })
}

test "on a phone, the clue's bar never covers the new charm's field, and follows the bracelet" {
  set_time_limit(2m)
  play(() => {
    (id, ann, _, _) = three_friends()
    tab = ann.open_tab("/bracelets/{id}")
    tab.click("Begin year 1")
    tab.click("warm")
    tab.scroll_by(css("h1"), 0.0, -2000.0)
    for height in 600..1100 by 20 {
      tab.resize(390, height)
      (bar, field) = (tab.bounding_box(css(".summary")), tab.bounding_box(css("#new-charm")))
      expect not bar.overlaps(field)
      if field.y < F64(height - 300) { expect bar.y + bar.height <= F64(height) }
    }
  })
}
