// Where a host starts a bracelet.
import router
import ../../share/limits { candidate_count, first_charm_count }
import ../../src/anniversaries { Interval }
import ../../src/bracelets
import ./anniversary { IntervalField }
import ./charms { Chain, Charm, Link }
import ./layout { Field, Shell }
import ./things_field { ThingsField, tell_of_repeats }

// None of these is in a pack.
const suggestions: List<Text> = [
  "warm", "night", "loud", "small", "water", "home", "wild", "old", "sweet", "sky", "sharp", "slow",
]

view StartScreen() at "/start" in Shell {
  var first_charms = suggestions[..first_charm_count].map(word => copy word)
  var things = ""
  var interval: Interval? = 5

  fn suggest_charms() {
    var left = copy suggestions
    for edit word in @first_charms { word = left.remove(Random.below(left.size)) }
  }

  action start(title: bracelets.Title) {
    skip if running

    started =
      await Server.bracelets.start(title, @first_charms, @things, anniversary_interval: @interval)
    tell_of_repeats(started.repeats_notice)
    router.replace("/bracelets/{started.id}")
  }

  <title>"Start a bracelet"</title>
  <h1>"Start a bracelet"</h1>
  <form class="full-width" key={1} on.submit={start(form)}>
    <div class="columns">
      <div class="stack">
        <hgroup>
          <h2>"The bracelet"</h2>
          <p>"Three words are all you'll have at first, so broad ones go furthest."</p>
        </hgroup>
        <Field
          label="Name"
          name="title"
          required
          autocomplete="off"
          placeholder="The Thursday Club"
        />
        <div class="velvet dark" style.--link-width="4rem">
          <Chain>
            for i, word in @first_charms key i {
              <Link>
                <Charm word={word.trim()}/>
                <input
                  aria-label="Charm {i + 1}"
                  value={edit @first_charms[i]}
                  required
                  size="5"
                  autocapitalize="none"
                  style.width="100%"
                  style.text-align="center"
                />
              </Link>
            }
          </Chain>
          <button type="button" class="ghost small" on.click={suggest_charms()}>
            "Suggest three others"
          </button>
        </div>
        <IntervalField interval={@interval} on.choose={@interval = value}/>
      </div>
      <div class="stack">
        <hgroup>
          <h2>"The pool"</h2>
          <p>
            "At least {candidate_count} things to guess. Your own places and jokes are the best."
          </p>
        </hgroup>
        <ThingsField label="Things to guess" things={edit @things}/>
      </div>
    </div>
    <footer>
      <button class="primary">"Start the bracelet"</button>
      <button type="button" class="ghost" on.click={router.push("/")}>"Cancel"</button>
    </footer>
  </form>
}
