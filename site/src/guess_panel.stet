// A year that has its clue, and is waiting for guesses.
import icons { Icon }
import widgets/dialog
import ../../share/words { Word }
import ../../src/guessing
import ../../src/years { Memory, Place, ThisYear }
import ./candidates { Cards, ChoiceCard, DealtCards, EarlierYears }
import ./charms { Chain, Charm, Link, NewBadge, Tag }
import ./chimes
import ./history { meanings_of }

pub view GuessPanel(id: Text, year: ThisYear, memories: [Memory]) {
  <hgroup>
    if year.is_giver {
      <h2>"Year {year.number}: your clue is out"</h2>
      <p>"Not another word until your friends have guessed."</p>
    } else {
      <h2>"Year {year.number}: what does {year.giver} mean?"</h2>
      <p>"Nobody sees your guess until the target is revealed."</p>
    }
  </hgroup>
  <div class="columns" style.column-gap="1.5rem">
    <Clue clue={year.clue} new_charm={year.new_charm} memories={memories}/>
    if year.is_giver {
      <DealtCards year={year} memories={memories}/>
    } else {
      <GuessForm id={id} year={year} memories={memories}/>
    }
  </div>
  <Progress id={id} year={year}/>
}

view Clue(clue: [Word], new_charm: Word?, memories: [Memory]) {
  var shakes = 0

  fn shake() {
    @shakes += 1
    chimes.ring(clue)
  }

  <div class="velvet dark clue">
    // A new key draws the charms afresh, which sets them swinging again.
    <Chain key={@shakes} aria-label="The clue">
      for word in clue {
        meanings = meanings_of(word, memories)
        <Link>
          <Charm word={word} is_jingling={true}/>
          if word == new_charm { <NewBadge/> }
          <small class="meanings">
            if meanings.is_empty() {
              <i class="muted">"its first jingle"</i>
            } else {
              <span class="muted">"has meant "</span> {meanings.join(", ")}
            }
          </small>
        </Link>
      }
    </Chain>
    if new_charm is some(word) and not clue.has(word) {
      <p class="muted left-out">"New this year, but not in the clue: " <Tag word={word}/></p>
    }
    <button class="ghost small" on.click={shake()}>
      <Icon name={icons.volume_2}/>"Hear it jingle"
    </button>
  </div>
}

view GuessForm(id: Text, year: ThisYear, memories: [Memory]) {
  var unsent: Place? = none
  live chosen = if @unsent is none { year.own_guess } else { @unsent }

  action send() {
    skip if running

    place = @chosen else return
    await Server.guessing.guess(id, year.id, place)
    if @unsent == place { @unsent = none }
  }

  <form class="full-width" key={year.id} on.submit={send()}>
    <Cards role="radiogroup" aria-label="Candidates">
      for place, thing in year.candidates key place {
        <ChoiceCard
          thing={thing}
          is_chosen={@chosen == place}
          on.choose={@unsent = Place.of(place)}
        >
          if year.is_anniversary { <EarlierYears thing={thing} memories={memories}/> }
        </ChoiceCard>
      }
    </Cards>
    <div class="row">
      <p role="status" class="muted">
        if year.own_guess is some(place) { "You've guessed {year.candidates[place]}." }
      </p>
      <button class="primary end" disabled={@chosen == year.own_guess}>
        if year.own_guess is none { "Make my guess" } else { "Change my guess" }
      </button>
    </div>
  </form>
}

view Progress(id: Text, year: ThisYear) {
  live guessed = year.guessers.count(it => it.has_guessed)

  action close() {
    skip if running

    detail = "Whoever hasn't guessed will miss this year."
    if await dialog.confirm("Close the guessing?", detail: detail, accept: "Reveal the target") {
      await Server.guessing.close(id, year.id)
    }
  }

  <div class="row guessers">
    <span role="status">"Guesses in: {@guessed} of {year.guessers.size}"</span>
    for guesser in year.guessers {
      <span class="badge" class.success={guesser.has_guessed}>
        <Icon name={if guesser.has_guessed { icons.check } else { icons.hourglass }}/>
        {guesser.name}
        <span class="sr-only">
          if guesser.has_guessed { " has guessed" } else { " is thinking" }
        </span>
      </span>
    }
    if year.may_hurry and @guessed > 0 {
      <button class="ghost end" on.click={close()}>"Close the guessing"</button>
    }
  </div>
}
