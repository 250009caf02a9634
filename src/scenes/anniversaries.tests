import test_tabs
import server/scenarios { becomes_true }
import ../account { joined }
import ../main { play }
import ../players { three_friends }

with scenarios, test_tabs

test "the start screen offers an anniversary every 5 years, and takes another choice" {
  play(() => {
    tab = joined("Ann").open_tab("/start")
    tab.type("Name", "Cousins")
    tab.click("+ Creatures")
    (choice, due) = each(
      ("", "Next anniversary: year 5"),
      ("Every 10 years", "Next anniversary: year 10"),
      ("None", "No anniversaries ahead"),
    )
    if not choice.is_empty() { tab.type("Anniversaries", choice) }
    tab.click("Start the bracelet")
    expect tab.is_visible(due)
  })
}

test "the host changes the choice, and every player sees when the next is due" {
  play(() => {
    (id, ann, bo, _) = three_friends()
    address = "/bracelets/{id}?show=years"
    (anns, bos) = (ann.open_tab(address), bo.open_tab(address))
    expect bos.is_visible("No anniversaries ahead") and not bos.is_visible("Anniversaries")
    anns.type("Anniversaries", "Every 3 years")
    expect becomes_true(5s, () => bos.is_visible("Next anniversary: year 3"))
    anns.reload()
    expect anns.value("Anniversaries") == "3"
    anns.type("Anniversaries", "None")
    expect becomes_true(5s, () => bos.is_visible("No anniversaries ahead"))
  })
}
