import test_tabs { css }
import server/scenarios { TestClient }
import ./account { joined }
import ./game/bracelet { six_things }
import ./main { play }

// Returns the new bracelet's id.
pub fn start_bracelet(host: TestClient, title: Title = "Cousins") -> Text {
  host.send(Server.bracelets.start(title, ["warm", "tall", "night"], six_things))
}

test "the home screen lists one's own bracelets, newest first" with scenarios, test_tabs {
  play(() => {
    (ann, bo) = (joined("ann"), joined("bo"))
    _ = (start_bracelet(ann), start_bracelet(bo, "Choir"), start_bracelet(ann, "Book club"))
    expect ann.open_tab("/").texts(css("li")) == ["Book club", "Cousins"]
  })
}
