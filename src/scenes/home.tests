import test_tabs { css }
import server/scenarios
import ../account { joined }
import ../bracelets { start_bracelet }
import ../main { play }
import ../players { three_friends }
import ../years { give }

with scenarios, test_tabs

test "the home screen lists one's own bracelets, with those that are waiting for one first" {
  play(() => {
    (id, ann, bo, _) = three_friends()
    _ = (start_bracelet(bo, "Choir"), start_bracelet(ann, "Work"), start_bracelet(bo, "Book club"))
    _ = give(ann, id, "soft")
    tab = bo.open_tab("/")
    expect tab.texts(css(".bracelets h2")) == ["Cousins", "Book club", "Choir"]
    expect tab.texts(css(".waiting-for"))
      == ["Your turn to guess", "Invite a friend", "Invite a friend"]
    expect tab.texts(css(".bracelets small")) == ["4 charms", "3 charms", "3 charms"]
    expect tab.texts(css(".charm"))[..3] == ["tall", "night", "soft"]
  })
}
