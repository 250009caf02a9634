// The giver's turn: one new charm, and a clue of up to three.
import icons { Icon }
import unicode
import widgets/dialog
import ../../share/limits { max_clue_size }
import ../../share/words { Word }
import ../../src/bracelets { Game }
import ../../src/giving
import ../../src/years { Memory, ThisYear }
import ./charms { Chain, Charm, Link, Tags, Wrapped }
import ./whole_bracelet { LatestMeanings }

pub view ClueForm(game: Game, year: ThisYear, memories: [Memory]) {
  var typed = ""

  // These are positions, so that the new charm stays picked while its word is being typed.
  var picked: List<Int> = []

  live word = Text(unicode.trim(@typed))
  live problem = problem_with(@word, game)
  live clue = @picked.filter_map(position => Word.of(game.charms.get(position) else @word))
  live is_ready = not @word.is_empty() and @problem is none and not @clue.is_empty()

  action jingle() {
    skip if running

    (new_charm, chosen) = (@word, @clue)
    wrapping = if year.is_anniversary { " It stays wrapped until the reveal." } else { "" }
    detail = "“{new_charm}” joins the bracelet for good, and the clue can't be changed.{wrapping}"
    if await dialog.confirm("Jingle {chosen.join(" · ")}?", detail: detail, accept: "Jingle") {
      await Server.giving.give_clue(game.id, year.id, new_charm, chosen)
    }
  }

  <form class="velvet dark full-width" key={year.id} on.submit={jingle()}>
    if year.is_anniversary {
      <p>"Your new charm will be wrapped until the reveal, so you can't jingle it this year."</p>
    }
    <div class="step">
      <h3><label for="new-charm">"1. Add this year's charm"</label></h3>
      <input
        id="new-charm"
        value={edit @typed}
        placeholder="One word"
        autocomplete="off"
        autocapitalize="none"
        aria-describedby="charm-advice"
      />
      <small
        id="charm-advice"
        role="status"
        class={if @problem is none { "muted" } else { "problem" }}
      >
        {@problem else "It can't match a charm, or any word in the pool."}
      </small>
    </div>
    <h3>
      "2. Pick up to {max_clue_size} {if year.is_anniversary { "older charms" } else { "charms" }} to jingle"
    </h3>

    // The bar can't leave this box, so it stays clear of the field above.
    <div class="stack">
      <Chain aria-label="The bracelet">
        for position, charm in game.charms key position {
          <Link>
            <CharmToggle word={charm} position={position} picked={edit @picked}/>
            <LatestMeanings word={charm} memories={memories}/>
          </Link>
        }
        <Link>
          if year.is_anniversary {
            <Wrapped word={if @word.is_empty() { none } else { @word }}/>
          } else if @word.is_empty() {
            <span class="blank" aria-hidden="true"><Charm word="?"/></span>
          } else {
            <CharmToggle word={@word} position={game.charms.size} picked={edit @picked}/>
          }
          <small class="muted">"your new charm"</small>
        </Link>
      </Chain>
      <div class="row summary" class.begun={not @picked.is_empty()}>
        <p>
          "Your clue: "
          if @clue.is_empty() { <i class="muted">"nothing yet"</i> } else { <Tags charms={@clue}/> }
        </p>
        <button class="primary end" disabled={not @is_ready}>
          <Icon name={icons.bell_ring}/>"Give the clue"
        </button>
      </div>
    </div>
  </form>
}

fn problem_with(word: Str, game: Game) -> Text? {
  if word.is_empty() { return none }
  if not words.is_word(word) { return words.not_a_word }
  words.clash(word, game.charms, game.pool)
}

view CharmToggle(word: Str, position: Int, edit picked: List<Int>) {
  live is_picked = @picked.has(position)

  <button
    type="button"
    class="plain"
    aria-pressed={@is_picked}
    disabled={not @is_picked and @picked.size >= max_clue_size}
    on.click={
      if @is_picked { @picked.retain(other => other != position) } else { @picked.push(position) }
    }
  >
    <Charm word={word} is_jingling={@is_picked}/>
  </button>
}
