import test_tabs { BrowserTab, css }
import server/scenarios { TestClient }
import /share/words { Word }
import ../helpers/games { Played, give, play_year, three_friends }
import ../helpers/samples { usual_pool }
import ../main { play }
import ../pools

with scenarios, test_tabs

// Plays four years and gives the clue of a fifth. Returns Cy's page, and the four.
fn four_years() -> (BrowserTab, List<Played>) {
  (id, ann, bo, cy) = three_friends()
  _ = ann.send(Server.pools.add(id, "Kite\nTent\nDrum\nFog"))  // so that no target comes twice
  friends = [ann, bo, cy]
  played = [
    play_year(id, friends, "salt", ["warm", "salt"]),
    play_year(id, friends, "hush", ["warm"], wrong: [cy]),
    play_year(id, friends, "glow", ["glow", "night", "warm"], wrong: [ann, bo]),
    play_year(id, friends, "far", ["salt", "warm"]),
  ]
  _ = give(bo, id, "soft", ["salt", "tall"])
  (cy.open_tab("/bracelets/{id}"), played)
}

test "a charm shows the targets of its finished clues, newest first" {
  play(() => {
    (tab, played) = four_years()
    [one, two, three, four] = played.map(it => it.target) else never
    unused = "no meaning yet"
    expect tab.texts(css(".latest-meanings")) == [
      "{four}, {three}, {two} and 1 more",
      unused,
      three,
      "{four}, {one}",
      unused,
      three,
      unused,
      unused,
    ]
    expect tab.texts(css(".meanings")) == ["has meant {four}, {one}", "its first jingle"]
  })
}

test "the dictionary has each charm's meanings, mistakes and origin" {
  play(() => {
    (tab, played) = four_years()
    [one, two, three, four] = played.map(it => it.target) else never
    tab.click("Dictionary")
    expect tab.texts(css(".entry-meanings div"))[..5] == [
      "{four} with salt",
      "{three} with glow and night",
      "{two} on its own",
      "{one} with salt",
      "{three} with glow and warm",
    ]
    expect tab.texts(css("td.mistakes .muted"))[1..4] == ["", played[2].decoy, ""]
    expect tab.texts(css("td.jingles .muted")).join(" ") == "4 0 1 2 0 1 0 0"
    expect tab.texts(css("td.added .muted"))[2..].join("; ")
      == "At the start; Year 1, by Ann; Year 2, by Bo; Year 3, by Cy; Year 4, by Ann; This year"

    tab.type("Search the dictionary", "hush")
    scenarios.wait(1s)
    expect tab.texts(css("td .tag")) == ["hush"]
  })
}

test "the years are listed with their results, which add up to the score" {
  play(() => {
    (tab, played) = four_years()
    expect tab.is_visible("2 of 4 years golden · 5 of 8 guesses right")
    tab.click("Years")
    expect tab.texts(css("td .medal")) == ["Golden", "Tarnished", "Silver", "Golden"]
    expect tab.texts(css("td"))[12..18]
      == ["Year 2", played[1].target, "warm", "Bo", "hush", "Silver 1 of 2"]
    tab.click("Year 3")
    expect tab.texts(css("dialog h2")) == ["Year 3 was “{played[2].target}”"]
    expect tab.texts(css("dialog .candidate")).has("{played[2].decoy} guessed by Ann, Bo")
  })
}

test "a finished year says whether all, some or none of the guessers understood" {
  play(() => {
    (id, ann, bo, cy) = three_friends(usual_pool)
    _ = play_year(id, [ann, bo, cy], "salt")
    _ = play_year(id, [ann, bo, cy], "hush", wrong: [cy])
    _ = play_year(id, [ann, bo, cy], "glow", wrong: [ann, bo])
    tab = ann.open_tab("/bracelets/{id}?show=years")
    for (year, verdict) in [
      ("Year 1", "Every guess was right."),
      ("Year 2", "Some of you understood."),
      ("Year 3", "Nobody understood, but now you all know."),
    ] {
      tab.click(year)
      expect tab.has_text(css("dialog[open] .recap"), verdict)
      tab.click("Close")
    }
  })
}

test "a new bracelet has no score and no years" {
  play(() => {
    (id, ann, _, _) = three_friends()
    tab = ann.open_tab("/bracelets/{id}?show=years")
    expect tab.count(css(".score")) == 0
    expect tab.is_visible("Each year is written here once its target is revealed.")
  })
}
