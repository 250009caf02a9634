import test_tabs { css }
import server/scenarios { TestClient }
import ../account { joined }
import ../bracelets
import ../giving
import ../guessing
import ../helpers/games { give, play_year, start_bracelet, this_year, three_friends }
import ../helpers/samples { usual_pool }
import ../main { play }

with scenarios, test_tabs

test "the home screen lists one's own bracelets, with those that are waiting for one first" {
  play(() => {
    (id, ann, bo, _) = three_friends()
    _ = (start_bracelet(bo, "Choir"), start_bracelet(ann, "Work"), start_bracelet(bo, "Book club"))
    _ = give(ann, id, "soft")
    tab = bo.open_tab("/")
    expect tab.texts(css(".bracelets h2")) == ["Cousins", "Book club", "Choir"]
    expect tab.texts(css(".waiting-for"))
      == ["Your turn to guess", "Invite a friend", "Invite a friend"]
    expect tab.texts(css(".bracelets small")) == ["4 charms", "3 charms", "3 charms"]
    expect tab.texts(css(".charm"))[..3] == ["tall", "night", "soft"]
  })
}

fn waiting_for(players: [TestClient]) -> List<Text> {
  players.flat_map(player => player.open_tab("/").texts(css(".waiting-for")))
}

test "each player's home screen says what the year is waiting for" {
  play(() => {
    (id, ann, bo, cy) = three_friends(usual_pool)
    friends = [ann, bo, cy]
    expect waiting_for(friends) == List.filled(3, Text("Ready for a new year"))
    ann.send(Server.giving.begin(id))
    expect waiting_for(friends)
      == ["Your turn to give", "Waiting for the clue", "Waiting for the clue"]
    year_id = this_year(ann, id).id
    ann.send(Server.giving.give_clue(id, year_id, "soft", ["soft"]))
    bo.send(Server.guessing.guess(id, year_id, 0))
    expect waiting_for(friends)
      == ["Waiting for guesses", "Waiting for guesses", "Your turn to guess"]
  })
}

test "after a hundred years, the bracelet is complete and no year can be begun" {
  set_time_limit(5m)
  play(() => {
    (id, ann, bo, cy) = three_friends(usual_pool)
    for year in 1..=100 { _ = play_year(id, [ann, bo, cy], "charm{year}") }
    tab = bo.open_tab("/")
    expect tab.is_visible("Complete") and tab.is_visible("103 charms")
    tab.click("Cousins")
    expect tab.is_visible("A whole century") and not tab.screen().contains("Begin year")
  })
}

test "a host starts a bracelet, after being told of a charm that's in the pool" {
  play(() => {
    ann = joined("Ann")
    tab = ann.open_tab("/")
    tab.click("Start a bracelet")
    tab.type("Name", "Cousins")
    tab.type("Things to guess", "Night train")
    tab.click("+ Creatures")
    tab.click("Start the bracelet")
    expect tab.is_visible("“night” matches “Night train”, which is in the pool.")

    tab.type("Charm 2", "dark")
    tab.click("Start the bracelet")
    expect tab.texts(css(".charm")) == ["warm", "dark", "loud"]
    pool = ann.send(Server.bracelets.one(ann.send(Server.bracelets.mine())[0].id)).pool
    expect pool.size == 21 and pool[..2] == ["Night train", "Owl"]
  })
}

test "a name of 61 letters is refused and stays in its field, and one of 60 is taken" {
  play(() => {
    tab = joined("Ann").open_tab("/start")
    tab.type("Name", "n".repeat(61))
    tab.click("+ Creatures")
    tab.click("Start the bracelet")
    expect tab.is_visible("Enter a name of up to 60 characters.")
    expect tab.value("Name") == "n".repeat(61) and tab.address() == "/start"

    tab.type("Name", "n".repeat(60))
    tab.click("Start the bracelet")
    expect tab.address().starts_with("/bracelets/") and tab.texts(css("h1")) == ["n".repeat(60)]
  })
}

test "the packs go with one another, and with the suggested charms" {
  play(() => {
    tab = joined("Ann").open_tab("/start")
    tab.type("Name", "Everything")
    for pack in ["Places", "Creatures", "Food and drink", "Occasions", "The attic", "Places"] {
      tab.click("+ {pack}")
    }

    expect tab.value("Things to guess").lines().size == 100
    tab.click("Suggest three others")
    tab.click("Start the bracelet")
    expect tab.address().starts_with("/bracelets/")
  })
}
