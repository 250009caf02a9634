// The open year, or the pause between two.
import icons { Icon }
import widgets/dialog
import ../../share/limits { max_years }
import ../../src/bracelets { Game }
import ../../src/giving
import ../../src/years { Memory, ThisYear }
import ./anniversary { AnniversaryBadge }
import ./candidates { DealtCards }
import ./clue_form { ClueForm }
import ./guess_panel { GuessPanel }
import ./invitations { InvitationLink }
import ./recap { Recap }
import ./whole_bracelet { WholeBracelet }

// `opened_year` is in a dialog. It's left out here, since its story can have only one form.
pub view PlayTab(game: Game, this_year: ThisYear?, memories: [Memory], opened_year: Int?) {
  <div class="stack" style.gap="1.5rem">
    if this_year?.is_anniversary == true {
      <p><AnniversaryBadge/> " This year can only be won with the old charms."</p>
    }
    match this_year {
      none => <NextYear game={game} number={memories.size + 1}/>
      some(year) if year.clue.is_empty() => <BeforeClue
        key={year.id}
        game={game}
        year={year}
        memories={memories}
      />
      some(year) => <GuessPanel key={year.id} id={game.id} year={year} memories={memories}/>
    }
    if this_year is some(year) and year.is_giver and year.clue.is_empty() {
      <ClueForm key={year.id} game={game} year={year} memories={memories}/>
    } else {
      <WholeBracelet
        charms={game.charms}
        new_charm={this_year?.new_charm}
        parcel={game.parcel}
        memories={memories}
      />
    }

    // Between years this is the news, so it's shown first. Only its style changes when the next
    // year begins, which leaves a half-written story where it is.
    if memories.last() is some(last) and last.number != opened_year {
      <div class="card" style.order={if this_year is none { -1 } else { 0 }}>
        <Recap id={game.id} memory={last}/>
      </div>
    }
  </div>
}

view NextYear(game: Game, number: Int) {
  if number > max_years {
    <hgroup>
      <h2>"A whole century"</h2>
      <p>"The bracelet is full, and its language is yours to keep."</p>
    </hgroup>
  } else if game.players is [giver, _, ..] {
    <div class="row">
      <hgroup>
        <h2>"Ready for year {number}?"</h2>
        <p>
          if giver.is_you { "You'll be the giver." } else { "{giver.name} will be the giver." }
          if game.next_anniversary == number { " It's an anniversary." }
        </p>
      </hgroup>
      <button class="primary end" on.click={await Server.giving.begin(game.id)}>
        <Icon name={icons.sparkles}/>
        "Begin year {number}"
      </button>
    </div>
  }
  if number == 1 or (game.players.size < 2 and number <= max_years) { <Gathering game={game}/> }
}

view Gathering(game: Game) {
  <div class="card stack">
    <h3>"Here so far: {game.players.map(player => player.name).join(", ")}"</h3>
    if game.invitation_code is some(code) {
      <p class="muted">
        "Send your friends this link. It takes two to begin, and more can join later."
      </p>
      <InvitationLink code={code}/>
    }
  </div>
}

view BeforeClue(game: Game, year: ThisYear, memories: [Memory]) {
  action pass() {
    skip if running

    detail = "The next player becomes the giver, with a new deal."
    if await dialog.confirm("Pass this turn on?", detail: detail, accept: "Pass it on") {
      await Server.giving.pass(game.id, year.id)
    }
  }

  <div class="row">
    <hgroup>
      if year.is_giver {
        <h2>"Year {year.number} is yours"</h2>
        <p>"Lead your friends to the golden card, and away from the other five."</p>
      } else {
        <h2>"Year {year.number}: {year.giver} is choosing a charm"</h2>
        <p>"One of these is the target. You can guess once the clue is in."</p>
      }
    </hgroup>
    if year.may_hurry {
      <button class="end" on.click={pass()}>"Pass the turn"</button>
    }
  </div>
  <DealtCards year={year} memories={memories}/>
}
