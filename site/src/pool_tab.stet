// The things to guess. Everyone can read them, and the host can change them.
import icons { Icon }
import text_search
import widgets/toasts
import ../../src/bracelets { Game }
import ../../src/pools
import ./packs { ThingsField }

pub view PoolTab(game: Game) {
  <div class="columns">
    <div class="stack wide">
      <hgroup>
        <h2>"{game.pool.size} things to guess"</h2>
        <p>"Each year's candidates come from here, and none of these words can be a charm."</p>
      </hgroup>
      <ul class="things" tabindex="-1">
        for thing in game.pool.sorted_by(it => text_search.fold(it)) {
          <li>
            {thing}
            if game.is_host {
              <button
                class="ghost icon small"
                aria-label="Remove {thing}"
                on.click={await Server.pools.remove(game.id, thing)}
              >
                <Icon name={icons.x}/>
              </button>
            }
          </li>
        }
      </ul>
    </div>
    if game.is_host { <AddThings id={game.id}/> }
  </div>
}

view AddThings(id: Text) {
  var things = ""

  action add() {
    skip if running

    sent = copy @things
    added = await Server.pools.add(id, sent)
    if @things == sent { @things = "" }  // They may have typed more since.
    toasts.show(
      if added == 0 {
        "There was nothing new to add."
      } else {
        "Added {added.with_noun("thing", "things")}."
      }
    )
  }

  <form key={id} on.submit={add()}>
    <ThingsField label="More things" things={edit @things}/>
    <button class="primary">"Add to the pool"</button>
  </form>
}
