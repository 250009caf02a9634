# One Charm a Year

A cooperative clue game for 2 to 12 friends, to play in one sitting or over weeks. You share a bracelet that starts with three words. Each year, one of you gets a secret target, adds one word for good, and jingles up to three charms as the clue. The others choose from six candidates. A dictionary keeps what every charm has helped to mean, so the group grows a private language.

Every few years comes an anniversary, which can only be won with that language. Three old targets are among the candidates, and the giver's new charm stays wrapped, and out of the clue, until the reveal. The host chooses how often when starting a bracelet, and later on its Years tab.

The host can correct a thing's name on the Pool tab, and it keeps its years as a target. That has to wait while it's one of the open year's candidates, or while a charm is wrapped.

    stet run --watch    # serves it at http://127.0.0.1:8081, and prints the mail that it would send
    stet test           # runs the tests. With --scripts, it also tries the built server
    stet prove          # proves the claims

Those need Node 22.15 or later, and two scripts need Python 3. Create an account with the code that's printed, start a bracelet, and send friends its link. The built server starts with no settings, but nobody can sign up until it can send mail. On your own machine, SMTP=log prints it instead.

NOTES.md has all the rules, and the questions that are still open.

A new charm is refused if it matches a charm or a word in the pool, which is one simple rule: they differ only in capitals, accents or a regular English plural. It has its limits. "wolves" gets past "Wolf", "東京" past "東京タワー", and "0wl" or "Оwl" with a Cyrillic "О" past "Owl".

## What's proved
For every mutation, including any that's added later:
- A bracelet starts with three charms and gains exactly one with each clue, or for an anniversary with its reveal. None is changed or taken off.
- A new charm matches no other charm and no word in the pool, and a new thing or a corrected name has no word that matches a charm. Which words count as a match is only tested, except that today's way of adding a charm is proved never to repeat a charm or a thing exactly.
- A year is dealt to the first player in line, and a turn that's passed on goes to the first who isn't its giver. A year then keeps its giver and its candidates, in their order, into the reveal. It can only end sooner before its clue, by being passed on or by losing its giver. How the line moves is only tested.
- An open year always has a target, which belongs to its giver, isn't swapped, and is the one that's revealed.
- A clue comes from the year's giver, has up to three different charms, uses only those on the bracelet, and then stays as it is.
- A guess is saved only by its own player, only once there's a clue, and never by the giver. It stays until it's revealed, or until its player or the bracelet goes.
- Whoever closes a year can't change, make up or leave out the guess of anyone else who still plays.
- A turn is passed on, or guessing closes before everyone has guessed, only for the giver or the host, or once the year has waited 24 hours.
- A finished year never changes. Only its giver writes or clears its story, and only while they still play.
- Only the host changes the pool, the anniversaries or the link, removes a player or deletes the bracelet. Nobody is seated by someone else, and the only change that an outsider can make to a bracelet is to join it.

For anniversaries, also of every mutation:
- A year is an anniversary just if its number is a multiple of the host's choice when it's begun. It stays what it was begun as, through a passed turn or a new choice, and into the finished years.
- An anniversary's clue uses only charms that were on the bracelet before that year.
- From that clue to the reveal, and at no other time, there's a wrapped charm, which belongs to the giver and isn't swapped. When it's wrapped, it matches no charm and no word in the pool, and no new name comes into the pool until it's unwrapped.
- Whatever closes the year puts that same charm on the bracelet. That it still matches nothing is checked again at each reveal.

For corrections:
- Whichever mutation gives a thing another name in its place in the pool, only the host can do it, and the thing keeps all its years as a target. No other change moves a year from one name to another.
- Today's way of correcting changes just that thing's name, and takes its years along. The pool's size, its other things and the rest of the bracelet stay as they were, and two things never end up with exactly the same name. If it's refused, nothing changes.
- Which corrections are accepted, that the name that's saved is the one that was typed, and that the deal goes by a corrected thing's years are only tested.

For a player's own guess, `guess` saves or reveals the candidate that they chose, and closing a year reveals it as it was saved. That's proved of today's functions and not of every mutation, since a year's last guess is never saved for a rule to see.

For what a charm has helped to mean:
- The server sends every finished year, in order, with the clue, the candidates, the target, the guessed candidates and the mark of an anniversary that were saved.
- From those, the page works out one meaning for each clue that the charm was in. They include each such year's target, and nothing else (site/src/history.stet). That the newest comes first, and how they're drawn, are only tested.
- Each year is also sent with its target's corrected name, or else the one that was played. By those names, the page works out the years in which a candidate was the target, with none left out and no others.

For the secrets:
- Beginning a year and passing a turn each draw a new target, with `Random.below(6)`, and save the one that was drawn.
- The giver is sent the target that was dealt, and nobody else is sent any. Every player is sent the year's candidates and clue.
- Giving an anniversary's clue wraps the word that was typed, and leaves no trace of it on the bracelet. Every player is then sent a parcel, and only the giver's has the word.
- None of the game's five queries answers anyone but its owner differently if an open target, a guess or a wrapped word changes (src/secrecy.stet).
- Whether a call that takes a bracelet's id is refused, and in which words, doesn't depend on its wrapped word. That leaves out beginning a year and passing a turn, which can't read one.
- Only three functions can read a saved target, guess or wrapped word: the one that shows it to its owner, the one that closes the year, and the rules. The compiler checks that.

For strangers, in today's exports. One that's added later is only tested, until it's added to these proofs:
- Someone who doesn't play a bracelet is refused by each call that takes its id, just as if it didn't exist (src/strangers.stet). Beginning a year and passing a turn are proved to refuse them, but not in which words. A player is never refused a look.
- Opening a bracelet or its years shows nothing of any other bracelet.
- A person's list has only bracelets that they play. That it has all of those is only tested.
- Joining a bracelet takes its current link, and so does seeing its invitation, which has just its name, its host and how many play. Of those who open a bracelet, only the host is sent the link.

The proofs assume that Stet's store works as it says, and say nothing of a call that panics or of how long a reply takes. Keeping strangers out also relies on Stet's ids being unguessable.

## What's checked on every change
These aren't proved, but a change that breaks one isn't saved:
- A year's six candidates differ and stay in the pool.
- A year closes with at least one guess, at most one from each guesser, and none from anyone else.
- Removing a player replaces the link, and a deleted bracelet leaves no rows behind.
- Anniversaries are every 3 to 10 years, or there are none.
- Only staff set someone else's name.

A new build also checks that the saved targets, guesses and wrapped charms fit their open years, and doesn't start if they don't.

## What's only tested
- That fair moves are accepted, whose turn it is, and that the last guess closes the year. src/whole_game.tests plays generated games against a plain model.
- How the candidates are drawn, an anniversary's too, and the limits on players, pools and years.
- That the refusal of a new thing or a correction is the same whatever was typed while a charm is wrapped, and that every way of closing an anniversary works.
- That no mutation's reply gives away a secret, apart from the refusals above, and that none copies one to where others can see it.
- That checking a pool against a bracelet takes little work, however long both are and whatever their letters.
- That what's being typed outlasts a look at another tab, that a correction outlasts its refusal, and that a story outlasts its dialog, the next year and a reload.
- Races, screens that are out of date, lost replies, crashes and restarts. test/upgrade.py starts the server on data from before there were corrections.
- Accounts, and the rest of the page, including the names that it shows, what a charm was mistaken for, the parcels and the score. The chimes and the unwrapping's motion are only tested not to break it.

## Where things are
- src/game/ is the game, as plain functions on a bracelet. share/words.stet says when two words match.
- src/state.stet has the saved tables, src/state_rules.stet the rules for changing them, and src/valid_state.stet how they agree. After changing a saved type, run `stet accept`.
- src/access.stet and src/secrets.stet say who may see and do what. Most other files in src/ export the calls that the page makes.
- site/ is the page, which starts in site/src/app.stet. Its tests are in src/scenes/.

The page uses Stet's look, data tables, tabs, dialogs, drafts, toasts, avatars and icons. It leaves two parts that might fit. Tooltips would hide a charm's meanings, which players need to compare at a glance. `MultiSelect` would have a giver pick from a list and not from the bracelet, and a pool of hundreds of things is easier to write as lines.

Anyone can sign up, with a code that's mailed to them. The site's admins give roles, and can demote or disable each other. Staff can invite members and disable them. Neither has any special rights in a game.

## Putting it online
Stet's pages are experimental, and `stet doc KNOWN.pages` lists their known bugs.

For a hosting service, run `stet release --verify --target x86_64-linux-gnu` and then `stet deploy docker`, which adds a Dockerfile and out/backup. Ship everything in out/, and give it these settings. `stet doc DEPLOY BACKUPS` has the rest.
- HOST=0.0.0.0 serves other machines, and PORT is 8080 by default. HOSTS lists the names that people call it by, separated by commas, such as notes.example.com or a router's nas.lan or nas.fritz.box. The server refuses any other, apart from an address or a local name such as localhost.
- STET_BEHIND_PROXY=https says that a proxy in front of it handles TLS. With no proxy, as on a local network, set it to `none`. Passwords and cookies then travel unencrypted.
- DATA is the folder that it saves in, which has to be on a disk that lasts. After the first start, set DATA_THERE=1, so that it won't start empty if that disk is missing. Back it up with `out/backup --from FOLDER --to NEW_FOLDER`, and never with cp.
- ADMIN_EMAIL and ADMIN_PASSWORD add an admin. Use an address that's yours, since its mail can reset the password. If no admin can sign in, a new address adds another.
- SMTP is the mail relay's HOST:PORT, and SMTP_LOGIN is user:password@HOST if it needs a login. MAIL_FROM is the sender's address, and SITE_URL is where a mail's links lead.

Data from before there were anniversaries or corrections opens as it is. A build from then may not start on data that this one has saved, so take a backup before you upgrade.
