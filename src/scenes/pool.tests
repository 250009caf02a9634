import test_tabs { css }
import server/scenarios
import ../helpers/games { three_friends }
import ../main { play }

test "the host edits the pool, which the others only read" with scenarios, test_tabs {
  play(() => {
    (id, ann, bo, _) = three_friends()
    anns = ann.open_tab("/bracelets/{id}?show=pool")
    anns.type("More things", "kite\nTall ship")
    anns.click("Add to the pool")
    expect anns.is_visible("“Tall ship” can't join the pool, since “tall” is a charm.")
    expect anns.value("More things") == "kite\nTall ship"
    anns.type("More things", "kite\nShip\nOwl")
    anns.click("Add to the pool")
    expect anns.is_visible("Added 2 things.")
    anns.click("Remove Library")

    bos = bo.open_tab("/bracelets/{id}?show=pool")
    expect bos.texts(css(".things li")).join(", ")
      == "Full moon, Ice cream, kite, Lighthouse, Owl, Ship, Volcano"
    expect bos.is_visible("7 things to guess")
    expect not bos.is_visible("Remove Owl") and not bos.is_visible("Add to the pool")
  })
}
