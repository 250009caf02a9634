// Games on the real server, for any test that runs in `play`. An account comes from `joined`, in
// account.tests, and a pool or a bracelet that needs no server from samples.tests.
import server/scenarios { TestClient }
import /share/words { Word }
import ../account { joined }
import ../anniversaries { Interval }
import ../bracelets { Title }
import ../giving
import ../guessing
import ../players
import ../pools
import ../years { Place, ThisYear }
import ./samples { first_charms, numbers, six_things, ten_charms }

// ## Setting up a game

// A bracelet's id, its host Ann, and Bo and Cy. They give in that order.
pub type Friends = (Text, TestClient, TestClient, TestClient)

// Most tests start here. The charms are warm, tall and night, and no year has begun.
pub fn three_friends(things: Str = six_things, interval: Interval? = none) -> Friends {
  ann = joined("Ann")
  id = start_bracelet(ann, things: things, interval: interval)
  (bo, cy) = (seat(ann, id, "Bo"), seat(ann, id, "Cy"))
  (id, ann, bo, cy)
}

const fourteen_more =
  "Kite Tent Drum Fog Bridge Cactus Piano Rocket Tiger Anchor Mirror Castle Pizza Robot"

// The three, with a pool of 20 things, once this many years have had different targets. Years 1 to
// 4 add salt, hush, glow and far, and leave Bo to give next.
pub fn friends_after(years: Size, interval: Interval? = 5) -> Friends {
  (id, ann, bo, cy) = three_friends()

  // secrecy.tests learns from these two calls how to make them.
  _ = ann.send(Server.pools.add(id, fourteen_more.replace(" ", "\n")))
  ann.send(Server.anniversaries.choose(id, interval))
  play_years(id, [ann, bo, cy], ten_charms[..years])
  (id, ann, bo, cy)
}

// The three, with a pool of 20 and an anniversary every 3 years, after two years with these
// targets. The first one's clue was "tall".
pub fn friends_after_targets(first: Str, second: Str) -> Friends {
  (id, ann, bo, cy) = three_friends("{first}\n{second}\n{numbers(18)}", interval: 3)
  _ = play_year(id, [ann, bo, cy], "salt", ["tall"], target: first)
  _ = play_year(id, [ann, bo, cy], "hush", target: second)
  (id, ann, bo, cy)
}

// Returns the id of a bracelet that has only its host.
pub fn start_bracelet(
  host: TestClient,
  title: Title = "Cousins",
  things: Str = six_things,
  interval: Interval? = none,
) -> Text {
  host.send(Server.bracelets.start(title, first_charms, things, anniversary_interval: interval)).id
}

// Makes an account, which then joins by the host's link.
pub fn seat(host: TestClient, id: Str, name: Str) -> TestClient {
  player = joined(name)
  _ = player.send(Server.players.join(link_code(host, id)))
  player
}

// ## Playing
// `play_year` plays a whole year. To do something in the middle of one, use `give` and `all_guess`.

// `decoy` is the candidate that any wrong guess chose.
pub data Played { target: Text, decoy: Text }

// Whichever of `players` is next gives the clue, and the others guess right unless they're among
// `wrong`. If there's a `target`, the turn is first passed on until that's dealt.
pub fn play_year(
  id: Str,
  players: [TestClient],
  charm: Str = "soft",
  clue: List<Word> = ["warm"],
  wrong: [TestClient] = [],
  target: Str? = none,
) -> Played {
  players[0].send(Server.giving.begin(id))
  loop {
    giver = players.first_where(player => this_year(player, id).is_giver) else panic("who gives?")
    open = this_year(giver, id)
    place = open.target else panic("a giver sees the target")
    if target is some(wanted) and open.candidates[place] != wanted {
      giver.send(Server.giving.pass(id, open.id))
      continue
    }

    giver.send(Server.giving.give_clue(id, open.id, charm, clue))
    guessers = players.filter(player => player != giver)
    all_guess(guessers.filter(player => not wrong.has(player)), id, open.id, place)
    all_guess(guessers.filter(player => wrong.has(player)), id, open.id, other_than(place))
    return Played { target: open.candidates[place], decoy: open.candidates[other_than(place)] }
  }
}

// Plays a golden year for each of these charms.
pub fn play_years(id: Str, players: [TestClient], charms: [Str]) {
  for charm in charms { _ = play_year(id, players, charm) }
}

// Begins a year, which has to be `giver`'s, and gives its clue. Returns its id and its target.
pub fn give(
  giver: TestClient,
  id: Str,
  charm: Str = "soft",
  clue: List<Word> = ["warm"],
) -> (Int, Place) {
  giver.send(Server.giving.begin(id))
  open = this_year(giver, id)
  giver.send(Server.giving.give_clue(id, open.id, charm, clue))
  (open.id, open.target else panic("a giver sees the target"))
}

pub fn all_guess(guessers: [TestClient], id: Str, year_id: Int, place: Place = 0) {
  for guesser in guessers { guesser.send(Server.guessing.guess(id, year_id, place)) }
}

pub fn other_than(place: Place) -> Place { (place + 1) % 6 }

// ## Looking at a game

pub fn this_year(player: TestClient, id: Str) -> ThisYear {
  player.send(Server.years.current(id)) else panic("no year is open")
}

pub fn past_targets(player: TestClient, id: Str) -> List<Text> {
  player.send(Server.years.past(id)).map(year => Text(year.candidates[year.target]))
}

pub fn pool_of(player: TestClient, id: Str) -> Text {
  player.send(Server.bracelets.one(id)).pool.join("\n")
}

// A thing that isn't among the open year's candidates.
pub fn spare_thing(player: TestClient, id: Str) -> Text {
  dealt = this_year(player, id).candidates
  player.send(Server.bracelets.one(id)).pool.filter(thing => not dealt.has(thing))[0]
}

pub fn link_code(host: TestClient, id: Str) -> Text {
  host.send(Server.bracelets.one(id)).invitation_code else panic("that isn't the host")
}

pub fn player_id(player: TestClient, id: Str) -> Text {
  everyone = player.send(Server.bracelets.one(id)).players
  copy (everyone.first_where(it => it.is_you) else panic("a player is listed")).id
}
