# One Charm a Year

A cooperative clue game for 2 to 12 friends, to play in one sitting or over weeks. You share a bracelet that starts with three words. Each year, one of you gets a secret target, adds one word for good, and jingles up to three charms as the clue. The others choose from six candidates. A dictionary keeps what every charm has helped to mean, so the group grows a private language.

    stet run --watch    # serves it at http://127.0.0.1:8081, and prints the mail that it would send
    stet test           # runs the tests. With --scripts, it also tries the built server
    stet prove          # proves the claims

Those need Node 22.15 or later, and one script needs Python 3. Create an account with the code that's printed, start a bracelet, and send friends its link. The built server starts with no settings, but nobody can sign up until it can send mail. On your own machine, SMTP=log prints it instead.

NOTES.md has all the rules, and the questions that the brief leaves open.

## What's proved
For every mutation, including any that's added later:
- A bracelet starts with three charms and gains exactly one with each clue. None is changed or taken off.
- A new charm matches no other charm and no word in the pool, and a new thing has no word that matches a charm. Which words count as a match is only tested, except that a charm is proved never to repeat a charm or a thing exactly.
- A clue comes from the year's giver, has at most three charms, uses only those on the bracelet, and then stays as it is.
- A player guesses only for themselves, only once there's a clue, and never as its giver.
- Guessing closes before everyone has guessed only for a player who may hurry the year. Who that is, and when, is only tested.
- The target that's revealed is the one that was saved for that year, and a finished year's clue, target and guesses never change. Only its giver writes its story.
- Only the host changes the pool, the link or who else plays, or deletes the bracelet. The only change that an outsider can make to one is to join it. That joining takes the link is only tested.

For the secrets:
- An open year's target is saved as its giver's, and each guess as its guesser's. None of the game's five queries answers anyone else differently if one of those changes (src/secrecy.stet).
- Only three functions can read a saved target or guess: the one that shows it to its owner, the one that closes the year, and the rules. The compiler checks that.

The proofs assume that Stet's store works as it says.

## What's checked on every change
A year's six candidates differ and stay in the pool, its target isn't swapped while it's open, and a deleted bracelet leaves no rows behind.

## What's only tested
- That fair moves are accepted, whose turn it is, how a year is dealt, and that the reveal has the guesses that were made.
- That strangers see nothing of a bracelet, and that no mutation's reply gives away a secret.
- Races, screens that are out of date, lost replies, crashes and restarts.
- Accounts, and all of the page, including the dictionary and the score. The chimes are only tested not to break it.

## Where things are
- src/game/ is the game, as plain functions on a bracelet. share/words.stet says when two words match.
- src/state.stet has the saved tables, and src/state_rules.stet the rules for changing them. After changing a saved type, run `stet accept`.
- src/access.stet and src/secrets.stet say who may see and do what. Most other files in src/ export the calls that the page makes.
- site/ is the page, which starts in site/src/app.stet. Its tests are in src/scenes/.

The page uses Stet's look, data tables, tabs, dialogs, toasts, avatars and icons. It leaves two parts that might fit. Tooltips would hide a charm's meanings, which players need to compare at a glance. `MultiSelect` would have a giver pick from a list and not from the bracelet, and a pool of hundreds of things is easier to write as lines.

Anyone can sign up, with a code that's mailed to them. The site's admins give roles, and can demote or disable each other. Staff can invite members and disable them. Neither has any special rights in a game.

## Putting it online
Stet's pages are experimental, and `stet doc KNOWN.pages` lists their known bugs.

For a hosting service, run `stet release --verify --target x86_64-linux-gnu` and then `stet deploy docker`, which adds a Dockerfile and out/backup. Ship everything in out/, and give it these settings. `stet doc DEPLOY BACKUPS` has the rest.
- HOST=0.0.0.0 serves other machines, and PORT is 8080 by default. HOSTS lists the names that people call it by, separated by commas, such as notes.example.com or a router's nas.lan or nas.fritz.box. The server refuses any other, apart from an address or a local name such as localhost.
- STET_BEHIND_PROXY=https says that a proxy in front of it handles TLS. With no proxy, as on a local network, set it to `none`. Passwords and cookies then travel unencrypted.
- DATA is the folder that it saves in, which has to be on a disk that lasts. After the first start, set DATA_THERE=1, so that it won't start empty if that disk is missing. Back it up with `out/backup --from FOLDER --to NEW_FOLDER`, and never with cp.
- ADMIN_EMAIL and ADMIN_PASSWORD add an admin. Use an address that's yours, since its mail can reset the password. If no admin can sign in, a new address adds another.
- SMTP is the mail relay's HOST:PORT, and SMTP_LOGIN is user:password@HOST if it needs a login. MAIL_FROM is the sender's address, and SITE_URL is where a mail's links lead.
