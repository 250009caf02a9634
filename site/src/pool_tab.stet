// The things to guess. Everyone can read them, and the host can change them.
import icons { Icon }
import text_search
import widgets/toasts
import ../../share/words { Thing }
import ../../src/bracelets { Game }
import ../../src/pools
import ./things_field { ThingsField, tell_of_repeats }

pub view PoolTab(game: Game) {
  var correcting: List<Thing> = []

  // A form outlasts its thing, so that what's typed isn't lost if that goes in another tab.
  live listed = game.pool + @correcting.filter(thing => not game.pool.has(thing))

  <div class="columns">
    <div class="stack wide">
      <hgroup>
        <h2>"{game.pool.size} things to guess"</h2>
        <p>"Each year's candidates come from here, and none of these words can be a charm."</p>
      </hgroup>
      <ul class="things" tabindex="-1">
        for thing in @listed.sorted_by(it => text_search.fold(it)) {
          <li>
            if @correcting.has(thing) {
              <CorrectThing
                id={game.id}
                thing={thing}
                on.close={@correcting.retain(other => other != thing)}
              />
            } else {
              {thing}
              if game.is_host {
                <button
                  class="ghost icon small"
                  aria-label="Correct {thing}"
                  on.click={@correcting.push(thing)}
                >
                  <Icon name={icons.pencil}/>
                </button>
                <button
                  class="ghost icon small"
                  aria-label="Remove {thing}"
                  on.click={await Server.pools.remove(game.id, thing)}
                >
                  <Icon name={icons.x}/>
                </button>
              }
            }
          </li>
        }
      </ul>
    </div>
    if game.is_host { <AddThings id={game.id}/> }
  </div>
}

view CorrectThing(id: Text, thing: Text, on.close) {
  // allow(unchecked-edit): the call has the name that was shown, and is refused if that has changed
  <form
    key={thing}
    on.submit={
      await Server.pools.correct(id, thing, form)
      on.close()
    }
  >
    <div>
      <label>
        "New name for “{thing}”" <input name="name" value={thing} autocomplete="off" autofocus/>
      </label>
    </div>
    <div class="row">
      <button>"Save"</button>
      <button type="button" class="ghost" on.click={on.close()}>"Cancel"</button>
    </div>
  </form>
}

view AddThings(id: Text) {
  var things = ""

  action add() {
    skip if running

    sent = copy @things
    added = await Server.pools.add(id, sent)
    if @things == sent { @things = "" }  // They may have typed more since.
    toasts.show(
      if added.count == 0 {
        "There was nothing new to add."
      } else {
        "Added {added.count.with_noun("thing", "things")}."
      }
    )
    tell_of_repeats(added.repeats_notice)
  }

  <form key={id} on.submit={add()}>
    <ThingsField label="More things" things={edit @things}/>
    <button class="primary">"Add to the pool"</button>
  </form>
}
