// The first screen lists the bracelets that someone plays.
import ../../src/bracelets
import ./layout { Layout }

view HomeScreen() at "/" in Layout {
  live mine = await Server.bracelets.mine()

  <header>
    <h1>"Your bracelets"</h1>
    <button on.click={Server.sign_out("/")}>"Sign out"</button>
  </header>
  <ul class="list">
    for summary in @mine { <li>{summary.title}</li> }
  </ul>
}
