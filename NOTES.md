# Notes

## Open questions
The brief leaves these open. Each has the answer that the app gives today.

- **When does one word match another?** When they differ only in capitals, accents or a regular English plural, so "Cafés" matches "cafe". That also makes "news" match "new", and doesn't make "mice" match "mouse".
- **What's a word in the pool, if a thing has several?** Each of them, and also the whole thing run together. "Ice cream" rules out "ice", "cream" and "icecream".
- **Does the clue have to use the new charm?** No. It has one to three charms, and any may be the new one.
- **When does guessing close?** When everyone but the giver has guessed, or sooner if someone who may hurry the year closes it.
- **Does a game end?** Only when the bracelet is full, after 100 years.

## Rules that always hold
### Who may see and do what
- A visitor can only create an account, sign in or reset a password.
- Anyone who is signed in can start a bracelet, and is then its host.
- Whoever has a bracelet's invitation link can see its name, its host and how many play, and can join it.
- Only its players see anything else of a bracelet, or change it. The site's staff and admins look after accounts, and are no exception.
- Only the host changes the pool, sees or replaces the link, removes a player, names a new host or deletes the bracelet.
- Only the year's giver adds its charm, gives its clue and tells the story behind it.
- Everyone else guesses, each for themselves. The giver never does.
- The giver and the host may hurry a year, by passing the turn on or closing the guessing. So may any player, once the year has waited a day for its clue or its guesses.

### Secrets
- Only the year's giver sees which candidate is the target before guessing closes.
- Nobody sees another player's guess before guessing closes.

### The bracelet
- A bracelet starts with three charms, and gains exactly one with each year's clue.
- A charm is never changed or taken off.
- A new charm never matches another charm, or any word in the pool.
- Nothing joins the pool if a word in it matches a charm.
- A clue is one to three different charms, all of them on the bracelet. Once given, it stays as it is.
- A year has six different candidates, which stay in the pool until it's over.
- The target that's revealed is the one that was dealt.
- A finished year's clue, target and guesses never change.

## Other rules that a player would notice
