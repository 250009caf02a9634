import test_tabs { css }
import server/scenarios
import ./account { joined }
import ./main { play }

test "the home screen lists one's own bracelets, newest first" with scenarios, test_tabs {
  play(() => {
    (ann, bo) = (joined("ann"), joined("bo"))
    _ = ann.send(Server.bracelets.start("Cousins"))
    _ = bo.send(Server.bracelets.start("Choir"))
    _ = ann.send(Server.bracelets.start("Book club"))
    expect ann.open_tab("/").texts(css("li")) == ["Book club", "Cousins"]
  })
}
