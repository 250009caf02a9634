// A charm is the whole word that was typed, or it's refused.
import test_tabs { css }
import server/scenarios
import ../account { joined }
import ../bracelets
import ../helpers/games { three_friends }
import ../helpers/samples { six_things }
import ../main { play }

with scenarios, test_tabs

const givers_field = "1. Add this year's charm"
const too_long = "A charm is one word, of up to 20 letters or digits."

// This many letters, in Unicode's order.
fn letters_from(first: Char, count: Size) -> Text {
  List.filled_by(count, i => "{Char.of(Int(first) + i) else panic("that's a letter")}").join("")
}

const adlam_a = '\u{1e922}'

test "a first charm of 12 Adlam letters has them all" {
  play(() => {
    tab = joined("Ann").open_tab("/start")
    tab.type("Name", "Cousins")
    tab.type("Things to guess", six_things)
    tab.type("Charm 1", letters_from(adlam_a, 12))
    tab.click("Start the bracelet")
    expect tab.address().starts_with("/bracelets/")
    expect tab.texts(css(".charm")) == [letters_from(adlam_a, 12), "night", "loud"]
  })
}

test "a giver's charm can have 20 Adlam letters, and not 21" {
  play(() => {
    (id, ann, _, _) = three_friends()
    tab = ann.open_tab("/bracelets/{id}")
    for button in ["Begin year 1", "warm"] { tab.click(button) }
    tab.type(givers_field, letters_from(adlam_a, 21))
    expect tab.is_visible(too_long) and tab.is_disabled("Give the clue")
    tab.type(givers_field, letters_from(adlam_a, 20))
    for button in ["Give the clue", "Jingle"] { tab.click(button) }
    expect ann.send(Server.bracelets.one(id)).charms[3] == letters_from(adlam_a, 20)
  })
}

test "a word of 21 letters is refused with the reason, and stays in its field" {
  play(() => {
    (id, ann, _, _) = three_friends()
    (word, is_pasted) = ("Donaudampfschifffahrt", each(false, true))
    tab = ann.open_tab("/start")
    tab.type("Name", "Sailors")
    tab.type("Things to guess", six_things)
    tab.type("Charm 2", if is_pasted { "" } else { word })
    if is_pasted { tab.paste("Charm 2", word) }
    tab.click("Start the bracelet")
    expect tab.is_visible(too_long) and tab.value("Charm 2") == word
    expect ann.send(Server.bracelets.mine()).size == 1

    tab.visit("/bracelets/{id}")
    for button in ["Begin year 1", "warm"] { tab.click(button) }
    if is_pasted { tab.paste(givers_field, word) } else { tab.type(givers_field, word) }
    expect tab.is_visible(too_long) and tab.value(givers_field) == word
    expect tab.is_disabled("Give the clue")
  })
}

// These take from one to four bytes a letter, and the last two take two of a browser's units.
table Alphabet | first: Char {
  latin        | 'a'
  cyrillic     | 'а'
  chinese      | '一'
  adlam        | '\u{1e922}'
  rare_chinese | '\u{20000}'
}

// A word is one or more runs of letters, each from its own alphabet.
type RunLength = Int where 1 <= it <= 21
type Runs = List<(Alphabet, RunLength)> where 1 <= it.size <= 3

test "any word is taken whole in both fields, or else refused and left as typed" (runs: Runs) {
  set_time_limit(5m)
  word = runs.map(((alphabet, count)) => letters_from(alphabet.first, count)).join("")
  fits = runs.sum(((_, count)) => count) <= 20
  play(() => {
    (id, ann, _, _) = three_friends()
    tab = ann.open_tab("/start")
    tab.type("Name", "Scribes")
    tab.type("Things to guess", six_things)
    tab.type("Charm 3", word)
    tab.click("Start the bracelet")
    if fits {
      expect tab.texts(css(".charm")) == ["warm", "night", word]
    } else {
      expect tab.is_visible(too_long) and tab.value("Charm 3") == word
    }

    expect ann.send(Server.bracelets.mine()).size == if fits { 2 } else { 1 }

    tab.visit("/bracelets/{id}")
    for button in ["Begin year 1", "warm"] { tab.click(button) }
    tab.type(givers_field, word)
    if fits {
      for button in ["Give the clue", "Jingle"] { tab.click(button) }
      expect ann.send(Server.bracelets.one(id)).charms[3] == word
    } else {
      expect tab.is_visible(too_long) and tab.value(givers_field) == word
      expect tab.is_disabled("Give the clue")
    }
  })
}
