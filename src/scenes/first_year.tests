// The example in README.md, step by step. If a step changes here, change it there too.
import test_tabs { css, open_tab }
import server/scenarios { becomes_true }
import ../account { join_by_form }
import ../main { play }

with scenarios, test_tabs

test "two new accounts play a first year as README.md shows" {
  play(() => {
    ann = open_tab("/")
    join_by_form(ann, "Ann")
    ann.click("Start a bracelet")
    ann.type("Name", "Cousins")
    for button in ["+ Creatures", "Start the bracelet", "Copy link"] { ann.click(button) }
    expect ann.texts(css(".charm")) == ["warm", "night", "loud"]

    link = ann.copied() else panic("the link was copied")
    bo = open_tab("/join/{link.cut_last('/').1 else never}", browser: "private window")
    join_by_form(bo, "Bo")
    bo.click("Join the game")

    expect becomes_true(5s, () => ann.is_visible("Begin year 1"))
    ann.click("Begin year 1")
    target = ann.texts(css(".target strong"))[0]
    expect becomes_true(5s, () => bo.count(css(".candidate")) == 6)
    expect bo.count(css(".target")) == 0
    ann.type("1. Add this year's charm", "wild")
    for button in ["wild", "night", "Give the clue", "Jingle"] { ann.click(button) }

    expect becomes_true(5s, () => bo.is_visible("Make my guess"))
    for button in [target, "Make my guess"] { bo.click(button) }
    for tab in [ann, bo] {
      expect becomes_true(5s, () => tab.is_visible("Year 1 was “{target}”"))
      expect tab.is_visible("Every guess was right.")
    }

    expect ann.is_visible("Bo will be the giver.")
    ann.click("Dictionary")
    expect ann.texts(css(".entry-meanings"))
      == ["nothing yet", "{target} with wild", "nothing yet", "{target} with night"]
  })
}
