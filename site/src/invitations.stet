// The host's link, and the screen that it opens.
import browser
import icons { Icon }
import router
import widgets/toasts
import ../../src/players
import ./layout { Shell }
import ./welcome { HowToPlay }

pub view InvitationLink(code: Str) {
  var origin = ""
  live link = "{@origin}/join/{code}"

  // The server may draw this view, and only the browser knows the address.
  task find_origin { @origin = window.location.origin }

  action copy_link() {
    skip if running

    if await Clipboard.write(@link) {
      toasts.show("The link is copied.", kind: :success)
    } else {
      toasts.show(
        "This browser wouldn't copy it. Select the link and copy it yourself.",
        kind: :warning,
      )
    }
  }

  <div class="row">
    <input aria-label="Invitation link" readonly value={@link} style.flex="1 1 12rem"/>
    <button on.click={copy_link()}><Icon name={icons.link}/>"Copy link"</button>
  </div>
}

view JoinScreen(code: Text) at "/join/{code}" in Shell {
  live invitation = await Server.players.invitation(code)

  <title>"Join {@invitation.title}"</title>
  <div class="velvet dark centered">
    <p>"{@invitation.host} invites you to share a bracelet"</p>
    <h1>{@invitation.title}</h1>
    <p class="muted">"{@invitation.player_count.with_noun("player", "players")} so far"</p>
    if @invitation.joined_id is some(id) {
      <a class="button primary" href="/bracelets/{id}">"You're in. Open it"</a>
    } else {
      <button
        class="primary"
        on.click={
          id = await Server.players.join(code)
          router.replace("/bracelets/{id}")
        }
      >
        "Join the game"
      </button>
    }
  </div>
  <HowToPlay/>
}
