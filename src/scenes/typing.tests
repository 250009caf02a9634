// What someone has typed isn't lost before they save it or cancel.
import test_tabs { BrowserTab, css }
import server/scenarios { wait }
import ../giving
import ../helpers/games { all_guess, play_year, three_friends }
import ../main { play }

with scenarios, test_tabs

test "a thing that's typed while the last ones are on their way stays in the field" {
  play(() => {
    (id, ann, _, _) = three_friends()
    tab = ann.open_tab("/bracelets/{id}?show=pool")
    tab.type("More things", "Kite")
    tab.set_network(:late_request(5s))
    tab.click("Add to the pool")
    tab.type("More things", "Kite\nDrum")
    wait(10s)
    expect tab.is_visible("7 things to guess") and tab.value("More things") == "Kite\nDrum"
  })
}

test "a half-written story is still there after its dialog has been closed" {
  play(() => {
    (id, ann, bo, cy) = three_friends()
    _ = play_year(id, [ann, bo, cy])
    tab = ann.open_tab("/bracelets/{id}?show=years")
    tab.click("Year 1")
    tab.click(css("dialog button", text: "Say what you were thinking"))
    tab.type("What were you thinking?", "Sea air")
    tab.press("escape")
    tab.click("Year 1")
    expect tab.value("What were you thinking?") == "Sea air"
  })
}

table Field | label: Str                 | typed: Str {
  charm     | "1. Add this year's charm" | "salt"
  things    | "More things"              | "Kite\nTent"
  name      | "New name for “Owl”"       | "Barn owl"
  story     | "What were you thinking?"  | "Sea air"
}

type Interruption = other_tab | escape | next_year_ends

// Goes to where the field is. A story is reached through its year, which is there for good.
fn go_to(tab: BrowserTab, field: Field) {
  tab.press("escape")
  match field {
    :charm => tab.click("Play")
    :things | :name => tab.click("Pool")
    :story => for target in ["Years", "Year 1"] { tab.click(target) }
  }
}

test "each field of a bracelet keeps its text, whatever happens in between" {
  play(() => {
    (field, interruption) = (each(Field.all), each(Interruption.all))
    (id, ann, bo, cy) = three_friends()
    _ = play_year(id, [ann, bo, cy])
    ann.send(Server.giving.begin(id))
    tab = ann.open_tab("/bracelets/{id}")
    match field {
      :charm => for year_id in [2, 3] { ann.send(Server.giving.pass(id, year_id)) }
      :things => tab.click("Pool")
      :name => for target in ["Pool", "Correct Owl"] { tab.click(target) }
      :story => tab.click("Say what you were thinking")
    }

    wait(3s)
    tab.type(field.label, field.typed)
    match interruption {
      :other_tab => tab.click("Dictionary")
      :escape => tab.press("escape")
      :next_year_ends => {
        if field is :charm { return }  // That year is waiting for this charm.
        bo.send(Server.giving.give_clue(id, 2, "loud", ["loud"]))
        all_guess([ann, cy], id, 2)
        wait(3s)
      }
    }

    go_to(tab, field)
    expect tab.value(field.label) == field.typed
  })
}

test "a story outlasts a reload, and its draft goes when it's saved or canceled" {
  play(() => {
    (id, ann, bo, cy) = three_friends()
    _ = play_year(id, [ann, bo, cy])
    tab = ann.open_tab("/bracelets/{id}")
    tab.click("Say what you were thinking")
    tab.type("What were you thinking?", "Sea air")
    tab.reload()
    expect tab.value("What were you thinking?") == "Sea air"

    is_saved = each(true, false)
    tab.click(if is_saved { "Save the story" } else { "Cancel" })
    tab.reload()
    expect tab.count(css(".recap form")) == 0
    expect tab.screen().contains("Sea air") == is_saved
  })
}
