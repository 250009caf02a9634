import test_tabs { css }
import server/scenarios
import ../account { joined }
import ../bracelets
import ../helpers/games { give, start_bracelet, three_friends }
import ../main { play }

with scenarios, test_tabs

test "the home screen lists one's own bracelets, with those that are waiting for one first" {
  play(() => {
    (id, ann, bo, _) = three_friends()
    _ = (start_bracelet(bo, "Choir"), start_bracelet(ann, "Work"), start_bracelet(bo, "Book club"))
    _ = give(ann, id, "soft")
    tab = bo.open_tab("/")
    expect tab.texts(css(".bracelets h2")) == ["Cousins", "Book club", "Choir"]
    expect tab.texts(css(".waiting-for"))
      == ["Your turn to guess", "Invite a friend", "Invite a friend"]
    expect tab.texts(css(".bracelets small")) == ["4 charms", "3 charms", "3 charms"]
    expect tab.texts(css(".charm"))[..3] == ["tall", "night", "soft"]
  })
}

test "a host starts a bracelet, after being told of a charm that's in the pool" {
  play(() => {
    ann = joined("Ann")
    tab = ann.open_tab("/")
    tab.click("Start a bracelet")
    tab.type("Name", "Cousins")
    tab.type("Things to guess", "Night train")
    tab.click("+ Creatures")
    tab.click("Start the bracelet")
    expect tab.is_visible("“night” matches “Night train”, which is in the pool.")

    tab.type("Charm 2", "dark")
    tab.click("Start the bracelet")
    expect tab.texts(css(".charm")) == ["warm", "dark", "loud"]
    pool = ann.send(Server.bracelets.one(ann.send(Server.bracelets.mine())[0].id)).pool
    expect pool.size == 21 and pool[..2] == ["Night train", "Owl"]
  })
}

test "the packs go with one another, and with the suggested charms" {
  play(() => {
    tab = joined("Ann").open_tab("/start")
    tab.type("Name", "Everything")
    for pack in ["Places", "Creatures", "Food and drink", "Occasions", "The attic", "Places"] {
      tab.click("+ {pack}")
    }

    expect tab.value("Things to guess").lines().size == 100
    tab.click("Suggest three others")
    tab.click("Start the bracelet")
    expect tab.address().starts_with("/bracelets/")
  })
}
