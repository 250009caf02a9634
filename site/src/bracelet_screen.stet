// One bracelet, with a tab for each side of the game.
import widgets/tabs
import ../../src/bracelets
import ../../src/years
import ./layout { Shell }
import ./play_tab { PlayTab }
import ./players_tab { PlayersTab }

table Tab | label: Str {
  play    | "Play"
  players | "Players"
}

view BraceletScreen(id: Text, edit show: Tab = :play) at "/bracelets/{id}" in Shell {
  live game = await Server.bracelets.one(id)
  live this_year = await Server.years.current(id)
  live memories = await Server.years.past(id)

  <title>{@game.title}</title>
  <header>
    <h1>{@game.title}</h1>
  </header>
  <tabs.Tabs
    id="game"
    aria-label="This bracelet"
    items={Tab.all}
    selected={@show}
    on.select={@show = value}
  >
    view label(choice) { {choice.label} }
  </tabs.Tabs>
  <tabs.Panel id="game">
    // This stays while it's hidden, so that a giver can look something up and keep their clue.
    <div hidden={@show is not :play}>
      <PlayTab game={@game} this_year={@this_year} memories={@memories}/>
    </div>
    match @show {
      :play => {}
      :players => <PlayersTab game={@game}/>
    }
  </tabs.Panel>
}
