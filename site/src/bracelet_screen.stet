// One bracelet, with a tab for each side of the game.
import widgets/tabs
import ../../src/bracelets
import ./charms { PlainChain }
import ./layout { Shell }
import ./players_tab { PlayersTab }

table Tab | label: Str {
  play    | "Play"
  players | "Players"
}

view BraceletScreen(id: Text, edit show: Tab = :play) at "/bracelets/{id}" in Shell {
  live game = await Server.bracelets.one(id)

  <title>{@game.title}</title>
  <header>
    <h1>{@game.title}</h1>
  </header>
  <tabs.Tabs
    id="game"
    aria-label="This bracelet"
    items={Tab.all}
    selected={@show}
    on.select={@show = value}
  >
    view label(choice) { {choice.label} }
  </tabs.Tabs>
  <tabs.Panel id="game">
    match @show {
      :play => <div class="velvet dark"><PlainChain charms={@game.charms}/></div>
      :players => <PlayersTab game={@game}/>
    }
  </tabs.Panel>
}
