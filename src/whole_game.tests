// Plays generated moves on the server and on a plain model of NOTES.md. A server that refused
// everything would keep every rule, so this checks that just the fair moves are accepted.
import server/scenarios { TestClient, wait }
import ../share/words { Word }
import ./account { signed_in }
import ./anniversaries { Interval }
import ./bracelets
import ./giving
import ./guessing
import ./helpers/games { link_code, player_id, this_year, three_friends }
import ./main { play }
import ./players
import ./pools
import ./years { Place }

with scenarios

table Friend | shown: Str {
  ann        | "Ann"
  bo         | "Bo"
  cy         | "Cy"
}

// Few names, so that moves meet. The first three are in the pool at the start.
table Name  | text: Str {
  owl       | "Owl"
  volcano   | "Volcano"
  library   | "Library"
  small_owl | "owl"
  kite      | "Kite"
  night_bus | "Night bus"
}

type Move =
  | begin
  | pass
  | clue
  | jingle_new_charm
  | guess(Place)
  | close
  | leave
  | join
  | remove(Friend)
  | crown(Friend)
  | choose(Interval?)
  | add_thing
  | remove_thing(Name)
  | correct(Name, Name)

// Most moves at random would be refused, so `play_on` makes one that the game is waiting for.
type Step = attempt(Friend, Move) | play_on(Place) | wait_a_day
type Steps = List<Step> where it.size <= 40

// A year of three players takes four moves.
type Lead = Int where 8 <= it <= 10

data Round { giver: Friend, is_anniversary: Bool, has_clue: Bool = false, is_overdue: Bool = false }

data Model {
  host: Friend = :ann,
  line: List<Friend> = [:ann, :bo, :cy],
  round: Round? = none,
  guesses: Map<Friend, Place> = Map(),
  finished: List<(Text, List<(Text, Place)>)> = [],  // Each year's giver and guesses.
  interval: Interval? = none,
  anniversaries: List<Int> = [],                   // The numbers of those that are finished.
  charms: List<Text> = ["warm", "tall", "night"],  // These include one that's wrapped.
  pool: List<Text> = ["Lighthouse", "Ice cream", "Volcano", "Owl", "Full moon", "Library"],
  years_as_target: Map<Text, List<Int>> = Map(),  // A removed thing's wait here for its name.
  dealt: List<Text> = [],  // The latest deal is left to chance, so it's copied from the server.
  target: Text = "",
}

fn Model.next_charm(self) -> Text { "charm{@charms.size}" }
fn Model.next_thing(self) -> Text { "Thing {@finished.size}" }
fn Model.is_candidate(self, thing: Str) -> Bool { @round is not none and @dealt.has(thing) }
fn Model.is_wrapped(self) -> Bool { @round?.is_anniversary == true and @round?.has_clue == true }

fn Model.next_anniversary(self) -> Int? {
  interval = try @interval
  var number = @finished.size + if @round is none { 1 } else { 2 }
  while number % interval != 0 { number += 1 }
  number
}

fn Model.allows(self, who: Friend, move: Move) -> Bool {
  if not @line.has(who) { return move is :join }
  (gives, has_clue) = (@round?.giver == who, @round?.has_clue)
  may_hurry = gives or who == @host or @round?.is_overdue == true
  match move {
    :begin => @round is none and @line.size > 1
    :pass => has_clue == false and may_hurry and @line.size > 1
    :clue => has_clue == false and gives
    :jingle_new_charm => has_clue == false and gives and @round?.is_anniversary == false
    :guess(_) => has_clue == true and not gives
    :close => @guesses.size > 0 and may_hurry
    :leave => who != @host
    :join => true
    :remove(other) => who == @host and other != who
    :crown(other) => who == @host and @line.has(other)
    :choose(_) => who == @host
    :add_thing => who == @host and not @is_wrapped()
    :remove_thing(thing) => who == @host
      and (not @pool.has(thing.text) or (@pool.size > 6 and not @is_candidate(thing.text)))
    :correct(thing, name) =>
      who == @host and not @is_wrapped() and @may_rename(thing.text, name.text)
  }
}

fn Model.may_rename(self, thing: Str, name: Str) -> Bool {
  if not @pool.has(thing) { return false }
  is_repeat = @pool.any(other => other != thing and other.equals_no_case_ascii(name))
  name == thing or not (is_repeat or @is_candidate(thing) or name.contains("Night"))
}

fn Model.make(edit self, who: Friend, move: Move) {
  match move {
    :begin | :pass => {
      giver = @line.remove(if @line[0] == @round?.giver { 1 } else { 0 })
      @line.push(giver)
      is_anniversary = @round?.is_anniversary else (@next_anniversary() == @finished.size + 1)
      @round = Round { giver, is_anniversary }
    }
    :clue | :jingle_new_charm => {
      @round = Round { giver: who, is_anniversary: @round?.is_anniversary == true, has_clue: true }
      @charms.push(@next_charm())
    }
    :guess(place) => @guesses[who] = place
    :close => {}
    :add_thing => if not @pool.has(@next_thing()) { @pool.push(@next_thing()) }
    :remove_thing(thing) => @pool.retain(other => other != thing.text)
    :correct(thing, name) => {
      @pool = @pool.map(other => if other == thing.text { Text(name.text) } else { other })
      years = @years_as_target.swap_remove(thing.text) else []
      @years_as_target.get_or_insert(name.text, []).extend(years)
    }
    :leave => @unseat(who)
    :join => if not @line.has(who) { @line.push(who) }
    :remove(other) => @unseat(other)
    :crown(other) => @host = other
    :choose(interval) => @interval = interval
  }

  giver = @round?.giver else return
  all_guessed = @line.all(friend => friend == giver or @guesses.has(friend))
  if @guesses.size > 0 and (all_guessed or move is :close) {
    @finished.push((giver.shown, @guesses.map((by, place) => (Text(by.shown), place)).sorted()))
    if @round?.is_anniversary == true { @anniversaries.push(@finished.size) }
    @years_as_target.get_or_insert(@target, []).push(@finished.size)
    @round = none
    @guesses = Map()
  }
}

fn Model.unseat(edit self, who: Friend) {
  @line.retain(friend => friend != who)
  _ = @guesses.swap_remove(who)
  if @round?.giver == who and @round?.has_clue == false { @round = none }
}

fn Model.awaited(self, place: Place) -> (Friend, Move) {
  round = @round else return (@host, :begin)
  if not round.has_clue { return (round.giver, :clue) }
  guesser = @line.first_where(friend => friend != round.giver and not @guesses.has(friend))
  (guesser else @host, :guess(place))
}

data Party { id: Text, clients: List<TestClient>, accounts: List<Text> }

fn Party.is_accepted(self, model: Model, who: Friend, move: Move) -> Bool {
  (client, host) = (@clients[Int(who)], @clients[Int(model.host)])
  year_id = host.send(Server.years.current(@id))?.id else 0
  charm = Word.of(model.next_charm()) else panic("that's a word")
  call = match move {
    :begin => Server.giving.begin(@id)
    :pass => Server.giving.pass(@id, year_id)
    :clue => Server.giving.give_clue(@id, year_id, charm, ["warm"])
    :jingle_new_charm => Server.giving.give_clue(@id, year_id, charm, [charm])
    :guess(place) => Server.guessing.guess(@id, year_id, place)
    :close => Server.guessing.close(@id, year_id)
    :leave => Server.players.leave(@id)
    :join => return client.send(Server.players.join(link_code(host, @id))) == @id
    :remove(other) => Server.players.remove(@id, @accounts[Int(other)])
    :crown(other) => Server.players.make_host(@id, @accounts[Int(other)])
    :choose(interval) => Server.anniversaries.choose(@id, interval)
    :add_thing =>
      return is_success(client.post_call(Server.pools.add(@id, model.next_thing())).status())
    :remove_thing(thing) => Server.pools.remove(@id, thing.text)
    :correct(thing, name) => Server.pools.correct(@id, thing.text, name.text)
  }

  is_success(client.post_call(call).status())
}

fn Party.copy_deal(self, edit model: Model) {
  giver = model.round?.giver else return
  open = this_year(@clients[Int(giver)], @id)
  model.dealt = open.candidates.map(thing => Text(thing))
  model.target = open.candidates[open.target else panic("a giver sees the target")]
}

fn is_success(status: Int) -> Bool {
  expect status < 500  // A move that breaks a rule gets 500.
  status == 200
}

fn Party.expect_to_show(self, model: Model, who: Friend) {
  client = @clients[Int(who)]
  game = client.send(Server.bracelets.one(@id))
  expect game.players.map(it => it.name) == model.line.map(it => Text(it.shown))
  expect game.pool.map(thing => Text(thing)) == model.pool
  expect game.is_host == (who == model.host)
  expect game.next_anniversary == model.next_anniversary()

  var charms = copy model.charms
  wrapped = if model.is_wrapped() { charms.pop() } else { none }
  expect game.charms.join(" ") == charms.join(" ") and (game.parcel is none) == (wrapped is none)
  expect game.parcel?.word == if model.round?.giver == who { wrapped } else { none }

  open = client.send(Server.years.current(@id))
  expect open?.giver == model.round?.giver.shown
  expect (open?.target is not none) == (model.round?.giver == who)
  expect open?.is_anniversary == model.round?.is_anniversary
  expect open?.own_guess == model.guesses.get(who)

  past = client.send(Server.years.past(@id))
  expect past.map(year => (year.giver, year.guesses.map(it => (it.name, it.place)).sorted()))
    == model.finished
  expect past.filter(year => year.is_anniversary).map(year => year.number) == model.anniversaries
  for thing, years in model.years_as_target {
    expect past.filter(year => year.target_now == thing).map(year => year.number) == years.sorted()
  }
}

fn compare_with_model(steps: [Step]) {
  play(() => {
    (id, ann, bo, cy) = three_friends()
    clients: List<TestClient> = [ann, bo, cy]
    var party = Party { id, clients, accounts: clients.map(client => player_id(client, id)) }
    var model = Model {}
    for step in steps {
      (who, move) = match step {
        :attempt(friend, attempted) => (friend, attempted)
        :play_on(place) => model.awaited(place)
        :wait_a_day => {
          wait(24h)
          party.clients = Friend.all.map(friend => signed_in(friend.name))  // Sessions expire.
          if edit model.round is some(round) { round.is_overdue = true }
          continue
        }
      }

      is_fair = model.allows(who, move)
      expect party.is_accepted(model, who, move) == is_fair
      if is_fair { model.make(who, move) }
      if is_fair and move is :begin | :pass { party.copy_deal(edit model) }
      for friend in model.line { party.expect_to_show(model, friend) }
    }
  })
}

test "the server accepts just the moves that a plain model does, to the same end" (steps: Steps) {
  set_time_limit(5m)
  compare_with_model(steps)
}

// Generated games seldom get as far as a third year by themselves.
test "it agrees from the eve of an anniversary, its deal or its clue" (lead: Lead, steps: Steps) {
  set_time_limit(5m)
  opening: List<Step> = [:attempt(:ann, :choose(3))]
  compare_with_model(opening + List.filled(lead, Step.play_on(0)) + steps)
}

type Corrections = List<(Name, Name)> where it.size <= 6

// Nor do they often correct a thing that has been a target.
test "it agrees when things are corrected before and after each of five years" (
  corrections: [Corrections; 6],
  removed: Name,
) {
  set_time_limit(5m)
  var steps = List<Step>()
  for year, batch in corrections {
    if year > 0 { steps += List.filled(4, Step.play_on(0)) }
    if year == 4 {
      steps += [:attempt(:ann, :add_thing), :attempt(:ann, :remove_thing(removed))]
    }

    steps += batch.map(((thing, name)) => Step.attempt(:ann, :correct(thing, name)))
  }

  compare_with_model(steps)
}

test "it agrees when an anniversary's giver leaves with a charm wrapped, and comes back" {
  opening: List<Step> = [:attempt(:ann, :choose(3)), :play_on(0), :attempt(:ann, :jingle_new_charm)]
  anniversary: List<Step> = [
    :attempt(:cy, :jingle_new_charm),
    :attempt(:ann, :add_thing),
    :attempt(:cy, :clue),
    :attempt(:ann, :add_thing),
    :attempt(:cy, :leave),
    :attempt(:ann, :choose(4)),
    :attempt(:cy, :join),
    :play_on(0),
    :play_on(0),
    :attempt(:ann, :add_thing),
    :play_on(0),
  ]
  compare_with_model(opening + List.filled(7, Step.play_on(0)) + anniversary)
}

test "it agrees when guessers come and go, and the giver does too" {
  compare_with_model([
    :play_on(0),
    :play_on(0),
    :attempt(:bo, :guess(1)),
    :attempt(:bo, :leave),
    :attempt(:bo, :join),
    :attempt(:cy, :guess(2)),
    :attempt(:ann, :remove(:bo)),  // This closes the first year.
    :attempt(:bo, :join),
    :play_on(0),
    :play_on(0),
    :attempt(:cy, :leave),
    :attempt(:bo, :guess(3)),
    :attempt(:bo, :close),
    :wait_a_day,
    :attempt(:cy, :close),
    :attempt(:bo, :guess(4)),
    :attempt(:bo, :close),
  ])
}

test "it agrees when a turn is passed on by a giver who's first in line again" {
  compare_with_model([
    :play_on(0),
    :attempt(:bo, :leave),
    :attempt(:cy, :leave),
    :attempt(:cy, :join),
    :attempt(:bo, :join),
    :attempt(:ann, :pass),
    :attempt(:cy, :pass),
  ])
}
