import test_tabs { css }
import server/scenarios { becomes_true, wait }
import ../giving
import ../guessing
import ../helpers/games { all_guess, give, other_than, play_year, this_year, three_friends }
import ../helpers/samples { usual_pool }
import ../main { play }
import ../years

with scenarios, test_tabs

test "a player guesses and changes their mind, and the others see only that they've guessed" {
  play(() => {
    (id, ann, bo, cy) = three_friends()
    _ = give(ann, id, "salt", ["salt", "warm"])
    (bos, cys) = (bo.open_tab("/bracelets/{id}"), cy.open_tab("/bracelets/{id}"))
    expect bos.texts(css(".clue .charm")) == ["salt", "warm"] and bos.is_disabled("Make my guess")
    expect bos.title() == "Your turn · Cousins"
    expect cys.is_visible("Guesses in: 0 of 2")
    things = this_year(bo, id).candidates
    bos.click(things[1])
    bos.click("Make my guess")
    bos.click(things[4])
    bos.click("Change my guess")
    bos.reload()
    expect bos.title() == "Cousins"
    expect bos.is_visible("You've guessed {things[4]}.") and bos.is_checked(things[4])

    expect becomes_true(5s, () => cys.is_visible("Guesses in: 1 of 2"))
    expect cys.texts(css(".guessers .badge")) == ["Bo has guessed", "Cy is thinking"]
    expect not cys.is_checked(things[4]) and not cys.is_visible("Close the guessing")
  })
}

test "a guess that arrives after the giver has closed the year is refused, and says so" {
  play(() => {
    (id, ann, bo, cy) = three_friends()
    (year_id, _) = give(ann, id)
    bo.send(Server.guessing.guess(id, year_id, 0))
    (anns, cys) = (ann.open_tab("/bracelets/{id}"), cy.open_tab("/bracelets/{id}"))
    expect not anns.is_visible("Make my guess")
    cys.click("Owl")
    cys.set_network(:late_request(5s))
    cys.click("Make my guess")
    anns.click("Close the guessing")
    anns.click("Reveal the target")
    expect becomes_true(15s, () => cys.has_text(css("body"), "Too late: the game has moved on."))
    wait(10s)
    expect ann.send(Server.years.past(id))[0].guesses.size == 1
  })
}

test "the reveal shows the target, who guessed what, and the giver's story" {
  play(() => {
    (id, ann, bo, cy) = three_friends()
    (year_id, target) = give(ann, id, "salt", ["salt", "warm"])
    things = this_year(ann, id).candidates
    (right, wrong) = (things[target], things[other_than(target)])
    bo.send(Server.guessing.guess(id, year_id, target))
    cys = cy.open_tab("/bracelets/{id}")
    cys.click(wrong)
    cys.click("Make my guess")
    expect cys.is_visible("Year 1 was “{right}”") and cys.is_visible("Silver")
    expect cys.texts(css(".target")) == ["{right} guessed by Bo"]
    expect cys.texts(css(".candidate")).has("{wrong} guessed by Cy")
      and cys.texts(css(".recap .tag")) == ["salt", "warm"]
    expect not cys.is_visible("Say what you were thinking")

    // The next year begins while Ann is still writing.
    anns = ann.open_tab("/bracelets/{id}")
    anns.click("Say what you were thinking")
    anns.type("What were you thinking?", "Sea air.")
    cys.click("Begin year 2")
    wait(3s)
    anns.click("Save the story")
    expect becomes_true(5s, () => cys.is_visible("“Sea air.” — Ann"))
  })
}

test "a story has up to 280 characters, and its giver can clear it" {
  play(() => {
    (id, ann, bo, cy) = three_friends(usual_pool)
    _ = play_year(id, [ann, bo, cy])
    (tab, field) = (ann.open_tab("/bracelets/{id}"), "What were you thinking?")
    tab.click("Say what you were thinking")
    tab.type(field, "s".repeat(281))
    tab.click("Save the story")
    expect tab.is_visible("Keep the story to 280 characters.")
    expect tab.value(field) == "s".repeat(281)

    tab.type(field, "s".repeat(280))
    tab.click("Save the story")
    expect bo.send(Server.years.past(id))[0].story == "s".repeat(280)

    tab.click("Edit your story")
    tab.type(field, "")
    tab.click("Save the story")
    expect bo.send(Server.years.past(id))[0].story == ""
    expect tab.is_visible("Say what you were thinking")
  })
}

test "guessers are shown which charm is new, whether or not it's in the clue" {
  play(() => {
    (id, ann, bo, cy) = three_friends()
    is_jingled = each(true, false)
    (year_id, _) = give(ann, id, "salt", if is_jingled { ["salt", "warm"] } else { ["warm"] })
    tab = bo.open_tab("/bracelets/{id}")
    marked = css(".chain-link:has(.new-charm) .charm")
    expect tab.texts(marked).join(" ") == if is_jingled { "salt salt" } else { "salt" }
    expect tab.is_visible("New this year, but not in the clue: salt") == not is_jingled

    // It's no longer new once the next year has begun.
    all_guess([bo, cy], id, year_id)
    expect cy.open_tab("/bracelets/{id}").count(marked) == 0
    ann.send(Server.giving.begin(id))
    expect cy.open_tab("/bracelets/{id}").count(marked) == 0
  })
}

// Sound needs Chromium, so this is apart from the other scenes.
test "a clue can be heard, and stays on the screen" {
  play(() => {
    (id, ann, bo, _) = three_friends()
    _ = give(ann, id, "salt", ["salt", "warm"])
    tab = bo.open_tab("/bracelets/{id}")
    tab.click("Hear it jingle")
    expect tab.texts(css(".clue .charm")) == ["salt", "warm"]
  })
}
