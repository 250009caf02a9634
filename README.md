# One Charm a Year

This is a cooperative clue game for 2 to 12 friends, to play in one sitting or over weeks. You share a bracelet that starts with three words, called charms, and those are the only words that a clue may use.

Each round stands for a year. One of you, the giver, gets a secret target from the host's pool of things, adds one charm for good, and jingles up to three charms as the clue. The others choose from six candidates. A dictionary keeps what every charm has helped to mean, so the group grows a private language. The game ends when the bracelet is full, after 100 years.

Every few years comes an anniversary, which can only be won with that language. Old targets come back among the candidates, and the giver's new charm stays wrapped, and out of the clue, until the reveal. The host chooses how often when starting a bracelet, and later on its Years tab.

NOTES.md has the rest of the rules.

## Play a first year
You need Stet, and Node 22.15 or later. Run this in the project's folder, and leave it running:

    stet run --watch

The first build takes a little while, and then it prints `Open http://127.0.0.1:8081`. It sends no mail, but prints each one in the terminal, so you can make up the addresses. It saves its games in data/.

You'll play both Ann and Bo. A browser is signed in to one account at a time, so give Ann an ordinary window and Bo a private one.

1. As Ann, open http://127.0.0.1:8081 and press **Create an account**. Enter `ann@example.com`, `Ann` and `a long password`, and press **Join**.
2. The terminal prints a line such as `mail:   zzm4-7u3t-cvxk`. Enter your own code from that line, and press **Join** again.
3. Press **Start a bracelet**, and name it `Cousins`. Leave its charms as warm, night and loud. Press **+ Creatures** to fill the pool, and then **Start the bracelet**.
4. Press **Copy link**, and open that link in Bo's window. Create his account in the same way, with `bo@example.com` and `Bo`, and press **Join the game**.
5. As Ann, press **Begin year 1**. Six cards are dealt at random, and the golden one is her secret target. Bo sees the same six, with none marked.
6. Type `wild` as this year's charm. Pick **wild** and **night** on the bracelet, press **Give the clue**, and confirm with **Jingle**.
7. As Bo, pick the card that's golden in Ann's window, and press **Make my guess**.

Both windows now reveal the target, and say "Every guess was right." The Dictionary tab lists the target as something that wild and night have helped to mean, and Bo will give in year 2.

## Matches and repeats
A new charm is refused if it matches a charm or a word in the pool. Two words match if they differ only in capitals, accents or a regular English plural. That rule is simple, and has its limits. "wolves" gets past "Wolf", "東京" past "東京タワー", and "0wl" or "Оwl" with a Cyrillic "О" past "Owl".

A pool doesn't take the same thing twice, such as "Owl" and "OWL". NOTES.md says what counts as a repeat, but no rule can always tell. "kır" repeats "kir" and "Floor -1" repeats "Floor 1", but "H₂O" doesn't repeat "H2O".

## What's proved, and what's only tested
A proof covers every input, while a test tries some. In short, these are proved:
- While a year is open, looking at the game shows the target to the giver alone, and tells nobody what someone else has guessed or wrapped.
- A bracelet starts with three charms, gains exactly one for each clue, and never loses any. A clue uses only those charms.
- A new charm matches no other charm and no word in the pool, and a new thing repeats no other.
- The reveal has the target that was dealt and the guesses that were made. A finished year never changes, apart from its story.
- Only the host changes the pool or removes a player. Someone who doesn't play a bracelet can't open it, and can only join it by its link.
- A charm's meanings are the targets of the finished clues that it was in, and nothing else.

These are only tested:
- The right words count as a match, and the right lines as a repeat.
- A fair move is accepted, the players give in turn, and the candidates are drawn as NOTES.md says.
- A move doesn't give a secret away, in its reply or in what it saves for all to see.
- The page shows what it's sent and sends what was picked, and accounts work.
- A game outlasts races, lost replies, crashes and upgrades.

[The last section](#the-proofs-and-tests-in-detail) says just what each proof covers. These commands run the checks. The tests need Chromium, and three of the scripts need Python 3.

    stet prove            # proves the claims, which can take a few minutes
    stet test             # runs the tests
    stet test --scripts   # also tries the built server, with the scripts in test/

## Where things are
- src/game/ is the game, as plain functions on a bracelet. share/words.stet says when two words match, src/game/repeats.stet when two things are the same, and share/limits.stet has the game's main limits.
- src/state.stet has the saved tables, src/state_rules.stet the rules for changing them, and src/valid_state.stet how they agree. After changing a saved type, run `stet accept`.
- src/access.stet and src/secrets.stet say who may see and do what. src/secrecy.stet and src/strangers.stet prove things of the calls that are listed in src/bracelet_calls.stet. Most other files in src/ export the calls that the page makes.
- site/ is the page, which starts in site/src/app.stet. It uses Stet's own parts, apart from tooltips and `MultiSelect`, which would hide the bracelet and its meanings.
- Most tests are in .tests files beside the code. The page's are in src/scenes/, and the helpers that tests share are in src/helpers/.

## Putting it online
Stet's support for web pages is still experimental.

Anyone can sign up, with a code that's mailed to them. The built server starts with no settings, but nobody can sign up until it can send mail. To try it on your own machine, set SMTP=log, which prints the mail instead. The site's admins give roles, and can demote or disable each other. Staff can invite members and disable them.

For a hosting service, run `stet release --verify --target x86_64-linux-gnu` and then `stet deploy docker`, which adds a Dockerfile and out/backup. Ship everything in out/, and give it these settings:
- HOST=0.0.0.0 serves other machines, and PORT is 8080 by default. HOSTS lists the names that people call it by, separated by commas, such as notes.example.com or a router's nas.lan or nas.fritz.box. The server refuses any other, apart from an address or a local name such as localhost.
- STET_BEHIND_PROXY=https says that a proxy in front of it handles TLS. With no proxy, as on a local network, set it to `none`. Passwords and cookies then travel unencrypted.
- DATA is the folder that it saves in, which has to be on a disk that lasts. After the first start, set DATA_THERE=1, so that it won't start empty if that disk is missing. Back it up with `out/backup --from FOLDER --to NEW_FOLDER`, and never with cp.
- ADMIN_EMAIL and ADMIN_PASSWORD add an admin. Use an address that's yours, since its mail can reset the password. If no admin can sign in, a new address adds another.
- SMTP is the mail relay's HOST:PORT, and SMTP_LOGIN is user:password@HOST if it needs a login. MAIL_FROM is the sender's address, and SITE_URL is where a mail's links lead.

Data from before there were anniversaries or corrections opens as it is. A build from then may not start on data that this one has saved, so take a backup before you upgrade.

## The proofs and tests in detail
### Proved of every change to a game
These hold of each call that changes anything, including any that's added later.

Charms and clues:
- A bracelet starts with three charms and gains exactly one with each clue, or for an anniversary with its reveal. None is changed or taken off.
- A new charm matches no other charm and no word in the pool. A new thing, or a corrected name, has no word that matches a charm.
- A new thing, or a corrected name, repeats nothing else in the pool.
- A clue comes from the year's giver, has up to three different charms, uses only those on the bracelet, and then stays as it is.

Years and guesses:
- A year is dealt to the first player in line, and a turn that's passed on goes to the first who isn't its giver. How the line moves is only tested.
- A year keeps its giver and its candidates, in their order, into the reveal. Before its clue, it can instead be passed on, or end because its giver has left.
- An open year always has a target, which belongs to its giver, isn't swapped, and is the one that's revealed.
- A guess is made or changed only by its own player, only once there's a clue, and never by the giver. It stays until it's revealed, or until its player or the bracelet goes.
- Whoever closes a year can't change, make up or leave out the guess of anyone else who still plays.
- Only the giver or the host can pass a turn on, or close the guessing before everyone has guessed, until the year has waited 24 hours.
- A finished year never changes. Only its giver writes or clears its story, and only while they still play.

Anniversaries:
- A year is an anniversary just if its number is a multiple of the host's choice when it's begun. A passed turn, a new choice and the reveal don't change that.
- An anniversary's clue uses only charms that were on the bracelet before that year.
- From that clue to the reveal, and at no other time, there's a wrapped charm, which belongs to the giver and isn't swapped.
- When it's wrapped, it matches no charm and no word in the pool. No new name comes into the pool until it's unwrapped.
- Whatever closes the year puts that same charm on the bracelet. That it still matches nothing is checked again at each reveal.

The host:
- Only the host changes the pool, corrects a thing, chooses the anniversaries, replaces the link, removes a player or deletes the bracelet.
- Nobody is seated by someone else, and the only change that an outsider can make to a bracelet is to join it.
- A corrected thing keeps all its years as a target, and no other change moves a year from one name to another. This is proved of a correction that leaves the pool's size alone, as today's does. It wouldn't cover a new call that also added or removed a thing.

### Proved of today's calls
A call that's added later isn't covered until it's added to these proofs.

Moves:
- Each of the first charms, and an ordinary year's new one, is the whole word that the server was sent, less any spaces around it.
- Adding to a pool takes nothing out of it. Of the lines that aren't blank, as many as don't join it are listed as skipped, and each of those repeats a thing in it. That's proved of the function that adds to a pool, which starting uses too. That the list reaches the host is only tested.
- A new charm is never exactly the same as another charm, or as a thing in the pool.
- Each deal, including a passed turn's, draws its target at random from the six, and saves the one that was drawn.
- The candidate that a player guesses is the one that's saved for them, and the one that's revealed.
- A correction changes just that thing's name, and takes its years along. It never leaves two things with exactly the same name, and one that's refused changes nothing. That's proved of the function that corrects a pool. That it's given the thing that the host picked, and that the name they typed is saved, are only tested.

Secrets:
- Looking at the open year gives every player its candidates and its clue. It gives the giver the target that was dealt, and gives nobody else any.
- An anniversary's clue wraps the word that was typed, and leaves no trace of it on the bracelet. Every player is then sent a parcel, and only the giver's has the word.
- No look at a game depends on someone else's saved secret, which is an open target, an open guess or a wrapped word (src/secrecy.stet).
- Whether a call about a bracelet is refused, and in which words, doesn't depend on its wrapped word. That leaves out beginning a year and passing a turn, which can't read one.
- Only three functions can read a saved secret: the one that shows it to its owner, the one that closes the year, and the rules. The compiler checks that.
- Apart from the above, it's only tested that a move doesn't give a secret away, in its reply or in what it saves for all to see, such as the order of the cards.

Strangers:
- Someone who doesn't play a bracelet is refused by each call that takes its id, just as if it didn't exist (src/strangers.stet). Beginning a year and passing a turn are proved to refuse them, but not in which words.
- A player can always open their bracelet and its years, and those show nothing of any other bracelet.
- A person's list has only bracelets that they play. That it has all of those is only tested.
- Joining a bracelet takes its current link. So does seeing its invitation, which has just its name, its host and how many play. Of those who open a bracelet, only the host is sent the link.

What a charm has helped to mean:
- The server sends every finished year, in order, with its clue, its candidates, its target, what was guessed and whether it was an anniversary, as they were saved. It also sends the name that the target has after any corrections.
- From those, the page works out a charm's meanings: the target of each clue that it was in, and nothing else (site/src/history.stet).
- The page also works out the years in which a candidate was the target, by the corrected names, with none left out and no others.

### What the proofs leave out
- Which words count as a match, and which lines as a repeat, are only tested, in every rule above that speaks of one.
- The proofs don't say that a fair move or a fair correction is accepted, or that the page shows what it's sent and sends what was picked. Those are only tested.
- They assume that Stet's store and sign-in work as they say, and that its ids, which make the invitation links, can't be guessed.
- They say nothing of a call that panics, or of how long a reply takes.

### Checked on every change
These aren't proved, but a change that breaks one isn't saved:
- A year's six candidates differ and stay in the pool.
- A year closes with at least one guess, at most one from each guesser, and none from anyone else.
- Removing a player replaces the link, and a deleted bracelet leaves no rows behind.
- Anniversaries are every 3 to 10 years, or there are none.
- Only staff set someone else's name.

A new build also checks that the saved targets, guesses and wrapped charms fit their open years, and doesn't start if they don't.

### Only tested
- src/whole_game.tests plays generated games against a plain model. That tests which moves and corrections are accepted, whose turn it is, and that the last guess closes the year.
- The candidates are drawn by the rules, including an anniversary's and by a corrected thing's years. The limits on players, pools, years, stories and a bracelet's name hold.
- The page sends a charm whole in any script, or keeps it in its field if it's refused. An opened bracelet is sent with the charms and the pool that were saved.
- While a charm is wrapped, the refusal of a new thing or a correction is the same whatever was typed. Every way of closing an anniversary works.
- Checking a pool against a bracelet takes little work, however long both are and whatever their letters.
- What's being typed outlasts a look at another tab, a correction outlasts its refusal, and a story outlasts its dialog, the next year and a reload.
- The game copes with races, screens that are out of date, lost replies, crashes and restarts. test/upgrade_before_corrections.py starts the server on data from before there were corrections, and test/upgrade_two_boats.py on a pool with two things that now count as repeats.
- Each screen fits widths from 320 pixels up, in Chromium, even with the longest names. Each table's search finds what it should.
- Accounts and the rest of the page work, including the first year above, the names that the page shows, the order of a charm's meanings, what a charm was mistaken for, the parcels and the score. The chimes and the unwrapping's motion are only tested not to break it.
