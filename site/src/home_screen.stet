// The first screen lists the bracelets that someone plays.
import ../../src/bracelets { Status, Summary }
import ./charms { PlainChain }
import ./layout { Shell }
import ./welcome { HowToPlay }

view HomeScreen() at "/" in Shell {
  live mine = await Server.bracelets.mine()

  <header>
    <h1>"Your bracelets"</h1>
    <a class="button primary" href="/start">"Start a bracelet"</a>
  </header>
  if @mine.is_empty() {
    <p class="empty">"Start a bracelet and invite your friends, or ask a friend for their link."</p>
  } else {
    <ul class="bracelets">
      for summary in @mine.sorted_by(it => not is_your_move(it.status)) {
        <BraceletCard summary={summary}/>
      }
    </ul>
  }
  <HowToPlay/>
}

view BraceletCard(summary: Summary) {
  live count = summary.charms.size + if summary.parcel is none { 0 } else { 1 }

  <li class="velvet dark">
    <hgroup>
      <h2><a href="/bracelets/{summary.id}">{summary.title}</a></h2>
      <p class="muted">{summary.players.join(", ")}</p>
    </hgroup>
    <PlainChain charms={summary.charms[max(0, @count - 3)..]} parcel={summary.parcel}/>
    <p class="row">
      <span class="waiting-for" class.your-move={is_your_move(summary.status)}>
        {describe(summary.status)}
      </span>
      <small class="muted end">{@count.with_noun("charm", "charms")}</small>
    </p>
  </li>
}

fn is_your_move(status: Status) -> Bool { status is :your_clue | :your_guess }

table describe(status: Status) -> Str {
  :needs_players => "Invite a friend"
  :between_years => "Ready for a new year"
  :your_clue     => "Your turn to give"
  :their_clue    => "Waiting for the clue"
  :your_guess    => "Your turn to guess"
  :their_guesses => "Waiting for guesses"
  :full          => "Complete"
}
