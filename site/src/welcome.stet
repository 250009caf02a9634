// What the game is, for someone who hasn't played it.
import ./charms { PlainChain }
import ./sign_in { SignInForm }

pub view Welcome() {
  <div class="welcome">
    <div class="velvet dark">
      <h1>"One Charm a Year"</h1>
      <p>
        "A clue game for friends. The only words you may use are the charms on your bracelet, and it gains just one each year."
      </p>
      <PlainChain charms={["warm", "tall", "night", "salt"]}/>
    </div>
    <SignInForm/>
  </div>
  <HowToPlay/>
}

pub view HowToPlay() {
  <ol class="how-to-play" aria-label="How to play">
    <li>
      <h3>"Add one word"</h3>
      "Each round is a year. Its giver gets a secret target, and hangs one new word on the bracelet for good."
    </li>
    <li>
      <h3>"Jingle a clue"</h3>
      "The giver picks up to three charms. Everyone else chooses from six candidates, and you win or miss together."
    </li>
    <li>
      <h3>"Grow a language"</h3>
      "Every charm remembers what it has helped to mean. In time, “salt” says something only your friends understand."
    </li>
  </ol>
}
