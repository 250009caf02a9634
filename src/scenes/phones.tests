// The page fits any window from 320 pixels wide.
import test_tabs { BrowserTab, css }
import server/scenarios
import ../anniversaries { friends_after }
import ../main { play }

with scenarios, test_tabs

const tab_names: [Str] = ["play", "dictionary", "years", "pool", "players"]

test "on a small phone, all of Sign out shows, and no screen scrolls sideways" {
  set_time_limit(3m)
  play(() => {
    (id, ann, _, _) = friends_after(4, interval: 3)
    tab = ann.open_tab("/")
    addresses: List<Text> = ["/", "/start"]
    for address in addresses + tab_names.map(name => "/bracelets/{id}?show={name}") {
      tab.visit(address)
      for width in [320, 360, 390] {
        tab.resize(width, 700)
        box = tab.bounding_box("Sign out")
        expect box.x >= 0.0 and box.x + box.width <= F64(width)
        expect not tab.overflows_horizontally(css("html"))
      }
    }
  })
}
