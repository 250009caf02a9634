// Who plays, and the ways to invite, remove or leave.
import avatar { Avatar }
import router
import widgets/dialog
import ../../src/bracelets { Game, Player }
import ../../src/players
import ./invitations { InvitationLink }

pub view PlayersTab(game: Game) {
  <div class="columns">
    <div class="stack">
      <hgroup>
        <h2>"Players"</h2>
        <p>"In the order that they'll give the next clues."</p>
      </hgroup>
      <ol class="list">
        for player in game.players { <PlayerRow game={game} player={player}/> }
      </ol>
    </div>
    <div class="stack">
      <h2>"Invite friends"</h2>
      if game.invitation_code is some(code) {
        <p class="muted">"Anyone who has this link can join, until you replace it."</p>
        <InvitationLink code={code}/>
        <div>
          <button on.click={await Server.players.replace_link(game.id)}>"Replace the link"</button>
        </div>
      } else {
        <p class="muted">"The host has a link that you can pass on."</p>
      }
    </div>
  </div>
  <section class="row parting">
    if game.is_host {
      <hgroup>
        <h2>"Delete the bracelet"</h2>
        <p>"Deleting the bracelet takes its charms and its years away from everyone."</p>
      </hgroup>
      <button class="danger end" on.click={delete(game.id, game.title)}>
        "Delete this bracelet"
      </button>
    } else {
      <hgroup>
        <h2>"Leave the game"</h2>
        <p>"The others play on, and your charms stay on the bracelet."</p>
      </hgroup>
      <button class="end" on.click={leave(game.id, game.title)}>"Leave this bracelet"</button>
    }
  </section>
}

view PlayerRow(game: Game, player: Player) {
  action make_host() {
    skip if running

    detail = "They'll look after the pool and the players in your place."
    if await dialog.confirm("Make {player.name} the host?", detail: detail, accept: "Hand over") {
      await Server.players.make_host(game.id, player.id)
    }
  }

  action remove() {
    skip if running

    detail = "Their charms stay on the bracelet. The invitation link will be replaced."
    if await dialog.confirm(
      "Remove {player.name}?",
      detail: detail,
      accept: "Remove them",
      is_destructive: true,
    ) {
      await Server.players.remove(game.id, player.id)
    }
  }

  <li>
    <Avatar name={player.name}/>
    <div class="player-name">
      {player.name}
      if player.is_you { " (you)" }
    </div>
    if player.is_host {
      <span class="badge">"Host"</span>
    } else if game.is_host {
      <button class="ghost small" aria-label="Make {player.name} the host" on.click={make_host()}>
        "Make host"
      </button>
      <button class="ghost small" aria-label="Remove {player.name}" on.click={remove()}>
        "Remove"
      </button>
    }
  </li>
}

// These two are outside the view, since it goes as soon as they've worked.
action leave(id: Text, title: Text) {
  skip if running

  detail = "Your charms stay on the bracelet. You'll need the host's link to come back."
  if await dialog.confirm("Leave {title}?", detail: detail, accept: "Leave", is_destructive: true) {
    await Server.players.leave(id)
    router.replace("/")
  }
}

action delete(id: Text, title: Text) {
  skip if running

  detail = "Its charms and all of its years will be gone for everyone."
  if await dialog.confirm(
    "Delete {title}?",
    detail: detail,
    accept: "Delete",
    is_destructive: true,
  ) {
    await Server.bracelets.delete(id)
    router.replace("/")
  }
}
