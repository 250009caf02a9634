# Notes

## Open questions
The brief leaves these open. Each has the answer that the app gives today.

- **When does one word match another?** When they differ only in capitals, accents or a regular English plural, so "Cafés" matches "cafe". That also makes "news" match "new", and doesn't make "mice" match "mouse" or "wolves" match "wolf". A single letter has no plural, and nor do two that end in a vowel, so "his" isn't "hi". The marks that a script spells with, such as Hindi's vowels, aren't accents.
- **Should a word that only looks like another be refused?** It isn't. With "Owl" as the target, a giver can add and jingle "Оwl" with a Cyrillic "О", which looks just the same, or "0wl" or "theowl". Refusing a charm that mixes Latin, Greek and Cyrillic would stop the first, but also "μm", and wouldn't stop the others.
- **What's a word in the pool, if a thing has several?** Each of them, and also the whole thing run together. "Ice cream" rules out "ice", "cream" and "icecream". But "Vanilla ice cream" doesn't rule out "icecream". Text with no spaces is one word, so "東京タワー" doesn't rule out "東京".
- **May a giver write anything but charms during their year?** Yes. They can edit the story of an earlier year of theirs, which everyone can read, and a host can add to the pool. Either could name the target. Both could be locked until the reveal, though friends can always tell each other some other way.
- **May someone give two years running?** Yes, if everyone ahead of them leaves, since a newcomer waits behind them. The alternative is to let the newcomer go first.
- **Should one account's calls be limited?** Only by Stet's defaults. Anyone can sign up, and one account that repeats the dearest call slows others' moves to about 20 ms. `calls_per_tenant_per_second` in src/routes.stet would limit that.
- **Does the clue have to use the new charm?** No. It has one to three charms, and any may be the new one.
- **When does guessing close?** When everyone but the giver has guessed, or sooner if someone who may hurry the year closes it.
- **Does a game end?** Only when the bracelet is full, after 100 years.

## Rules that always hold
### Who may see and do what
- A visitor can only create an account, sign in or reset a password.
- Anyone who is signed in can start a bracelet, and is then its host.
- Whoever has a bracelet's invitation link can see its name, its host and how many play, and can join it. There's no other way to a seat.
- Only its players see anything else of a bracelet, or change it. The site's staff and admins look after accounts, and are no exception.
- Only the host changes the pool, sees or replaces the link, removes a player, names a new host or deletes the bracelet.
- Only the year's giver adds its charm, gives its clue and tells the story behind it.
- Everyone else guesses, each for themselves. The giver never does.
- The giver and the host may hurry a year, by passing the turn on or closing the guessing. So may any player, once the year has waited a day for its clue or its guesses.

### Secrets
- Only the year's giver sees which candidate is the target before guessing closes.
- Nobody sees another player's guess before guessing closes.

### The bracelet
- A bracelet starts with three charms, and gains exactly one with each year's clue.
- A charm is never changed or taken off.
- A new charm never matches another charm, or any word in the pool.
- Nothing joins the pool if a word in it matches a charm.
- A clue is one to three different charms, all of them on the bracelet. Once given, it stays as it is.
- A year has six different candidates, which stay in the pool until it's over.
- A turn that's passed on goes to someone else.
- A year keeps the giver and the candidates that it was dealt, in their order.
- The target that's revealed is the one that was dealt, and the guesses are the ones that were made.
- An open guess is only taken away with its player or its bracelet.
- A finished year never changes, apart from its story.

## Other rules that a player would notice
- A charm is one word of up to 20 letters or digits, in any script. The first three follow the same rules as later ones.
- A pool has 6 to 300 things, of up to 40 characters each, and up to 120 once ligatures such as "ﷺ" are spelled out. One that the pool already has is skipped, whatever its capitals, and with a hyphen for a space. An accent, a sign or a plural makes a different thing. If any line is refused, none is added.
- A bracelet has up to 12 players, and takes two to begin a year. A person plays up to 50 bracelets.
- Any player may begin the next year. The host gives first, and a newcomer joins the end of the line.
- The candidates are drawn from the things that have been the target least often. The target is any of the six, with equal chance.
- A turn can only be passed before its clue. The next player gets the same year with a new deal.
- A guess can be changed until guessing closes. Everyone sees who has guessed.
- Guessing can't close before somebody has guessed.
- Someone who joins during a year may guess in it. Someone who leaves takes their open guess along, but their charms and past guesses stay.
- If the giver leaves before the clue, the year has to be begun again.
- Removing a player replaces the invitation link. The host can only leave after naming another.
- A year is golden if every guess was right, silver if some were, and tarnished if none was. The score is the group's, and nobody has their own.
- A charm has helped to mean the target of each finished year whose clue it was in, whether or not anyone guessed it.
- A giver's story has up to 280 characters, and can only be told once the year is over. They can edit it later. One that's left unfinished stays on their device, for their account, until they save or discard it.
