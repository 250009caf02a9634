// One bracelet, with a tab for each side of the game.
import widgets/dialog
import widgets/tabs
import ../../src/bracelets
import ../../src/years { ThisYear }
import ./anniversary { ChangeInterval, NextAnniversary }
import ./dictionary_tab { DictionaryTab }
import ./layout { Shell }
import ./play_tab { PlayTab }
import ./players_tab { PlayersTab }
import ./pool_tab { PoolTab }
import ./recap { Recap }
import ./score { Score }
import ./years_tab { YearsTab }

table Tab    | label: Str {
  play       | "Play"
  dictionary | "Dictionary"
  years      | "Years"
  pool       | "Pool"
  players    | "Players"
}

view BraceletScreen(id: Text, edit show: Tab = :play) at "/bracelets/{id}" in Shell {
  live game = await Server.bracelets.one(id)
  live this_year = await Server.years.current(id)
  live memories = await Server.years.past(id)
  var opened_year: Int? = none

  <title>
    {if is_your_turn(@this_year) { "Your turn · {@game.title}" } else { @game.title }}
  </title>
  <header>
    <hgroup>
      <h1>{@game.title}</h1>
      <NextAnniversary game={@game}/>
    </hgroup>
    if not @memories.is_empty() { <Score memories={@memories}/> }
  </header>
  <tabs.Tabs
    id="game"
    aria-label="This bracelet"
    items={Tab.all}
    selected={@show}
    on.select={@show = value}
  >
    view label(choice) { {choice.label} }
  </tabs.Tabs>
  <tabs.Panel id="game" class="stack">
    // These stay while they're hidden, so that one can look something up and keep what's typed.
    <div hidden={@show is not :play}>
      <PlayTab game={@game} this_year={@this_year} memories={@memories} opened_year={@opened_year}/>
    </div>
    <div hidden={@show is not :pool}><PoolTab game={@game}/></div>
    match @show {
      :play | :pool => {}
      :dictionary => <DictionaryTab
        charms={@game.charms}
        parcel={@game.parcel}
        memories={@memories}
        on.open_year={@opened_year = value}
      />
      :years => {
        if @game.is_host { <ChangeInterval game={@game}/> }
        <YearsTab memories={@memories} on.open_year={@opened_year = value}/>
      }
      :players => <PlayersTab game={@game}/>
    }
  </tabs.Panel>
  if @memories.first_where(memory => memory.number == @opened_year) is some(opened) {
    <dialog.Dialog aria-label="A finished year" style.width="46rem" on.close={@opened_year = none}>
      <Recap id={id} memory={opened}/>
      <footer><button on.click={@opened_year = none}>"Close"</button></footer>
    </dialog.Dialog>
  }
}

fn is_your_turn(this_year: ThisYear?) -> Bool {
  year = this_year else return false
  if year.clue.is_empty() { year.is_giver } else { not year.is_giver and year.own_guess is none }
}
