# Notes

## Rules that always hold
### Who may see and do what
- A visitor can only create an account, sign in or reset a password.
- Anyone who is signed in can start a bracelet, and is then its host.
- Whoever has a bracelet's invitation link can see its name, its host and how many play, and can join it. There's no other way to a seat.
- Only its players see anything else of a bracelet, or change it. The site's staff and admins look after accounts, and are no exception.
- Only the host changes the pool or corrects a thing in it, chooses how often anniversaries come, sees or replaces the link, removes a player, names a new host or deletes the bracelet.
- Only the year's giver adds its charm, gives its clue and tells the story behind it.
- Everyone else guesses, each for themselves. The giver never does.
- The giver and the host may hurry a year, by passing the turn on or closing the guessing. So may any player, once the year has waited a day for its clue or its guesses.

### Secrets
- Only the year's giver sees which candidate is the target before guessing closes.
- Nobody sees another player's guess before guessing closes.
- Nobody but its giver can learn anything of a wrapped charm's word before guessing closes, from anything that they're shown, sent or refused.

### Charms
- A bracelet starts with three charms, and gains exactly one with each year's clue. A charm is never changed or taken off.
- A charm, even one of the first three, is one word of up to 20 letters or digits, in any script. A mark that's a character of its own, as Hindi's vowel signs are, counts toward the 20. What was typed is taken whole, or else it's refused with the reason and stays in its field.
- A charm never matches another charm, or any word in the pool. Whichever comes later is refused, whether that's a charm, a new thing or a corrected name.

### The pool
- Nothing joins the pool, or is corrected, so as to repeat another thing. A saved pool keeps all its things, even two that now count as repeats, and its game can go on.
  - A repeat differs only in capitals, in fancy letters or in what can't be seen. Several spaces in a row count as one, a curly apostrophe or quotation mark counts as the straight one, and I, i, İ and ı are one letter.
  - An accent, a sign or a plural makes a different thing. So does another flag, or a digit that's raised or lowered.
  - A hyphen or a dash is a sign at either end of a thing, so "-15" isn't "15". Inside a thing it's a space, so "Ice – cream" repeats "Ice cream".
- A line that repeats a thing in the pool, or an earlier line, is skipped, and never without the host being told. They're told how many lines were skipped and the first three, in a notice that stays until it's dismissed, or in the refusal of a start that has too few things.
- A correction changes one thing's name, and leaves the pool's size and its other things as they were.
  - The host corrects a thing where it's listed, starting from its present name. The new name is one line, with the same limits and trimming as any thing. A change of capitals alone counts, and saving the same name changes nothing.
  - It's refused if it's blank, or if the thing is no longer there under the name that the host saw. One that's refused for any reason changes nothing. The host is told why and keeps what they typed, even if the thing has gone meanwhile.
  - The thing takes all its years as a target to its new name, both for the deal and on an anniversary's card. It also takes up those of a removed thing that had exactly that name. Its old name, added again, starts afresh. Finished years and the dictionary keep the spelling that was played.

### Years
- A year has six different candidates, which can't be removed from the pool or corrected until it's over.
- A year keeps the giver and the candidates that it was dealt, in their order.
- A turn can only be passed on before its clue, and goes to someone else, who gets the same year with a new deal.
- A clue is one to three different charms, all of them on the bracelet. Once given, it stays as it is.
- An open guess is only taken away with its player or its bracelet.
- The target that's revealed is the one that was dealt, and the guesses are the ones that were made.
- A finished year never changes, apart from its story.

### Anniversaries
- They come every 3 to 10 years, or not at all.
- A year is an anniversary if its number is a multiple of the host's choice at the time it's begun. It stays what it was begun as, even if its turn is passed or the choice changes.
- An anniversary's new charm is wrapped until guessing closes, and its clue uses only charms that were on the bracelet before that year.
- While a charm is wrapped, things can leave the pool, but nothing joins it or is corrected. The refusal is the same whatever was typed.
- The reveal unwraps the charm that was wrapped, however guessing closes, and even if its giver has left.

## Other rules that a player would notice
### Words and things
- "Cafés" matches "cafe", and "news" matches "new". A single letter has no plural, and nor do two that end in a vowel, so "his" isn't "hi". The marks that a script spells with, such as Hindi's vowels, aren't accents.
- A thing's words are each of them, and also the whole thing run together. "Ice cream" rules out "ice", "cream" and "icecream", but "Vanilla ice cream" doesn't rule out "icecream".
- A pool has 6 to 300 things, of up to 40 characters each, and up to 120 once ligatures such as "ﷺ" are spelled out. If any line is refused, none is added.
- A bracelet's name has up to 60 characters.

### Players
- A person plays up to 50 bracelets.
- Any player may begin the next year, as long as there are two. Whoever started the bracelet gives first, and a newcomer joins the end of the line. So someone gives two years running if everyone ahead of them leaves.
- Someone who joins during a year may guess in it. Someone who leaves takes their open guess along, but their charms and past guesses stay.
- If the giver leaves before the clue, the year has to be begun again. Whether it's an anniversary then goes by the host's choice at that time.
- Removing a player replaces the invitation link. The host can only leave after naming another.

### A year
- The candidates are drawn from the things that have been the target least often. The target is any of the six, with equal chance.
- A thing has been a target only under its exact name, so one that's removed and added again with other capitals starts afresh.
- An ordinary year's clue may use its new charm, and doesn't have to. Once the clue is given, everyone is shown which charm is new.
- A guess can be changed until guessing closes. Everyone sees who has guessed.
- Guessing closes when everyone but the giver has guessed, or sooner if someone who may hurry the year closes it. It can't close before somebody has guessed.
- A giver's story has up to 280 characters, and can only be told once the year is over. They can edit or clear it at any time after that. One that's left unfinished stays on their device, for their account, until they save or discard it.

### An anniversary
- The start screen offers an anniversary every 5 years. A bracelet from before there were anniversaries has none until its host chooses. Every player sees when the next one is due, which is never the year that's open, nor one after the 100th.
- An anniversary first draws three candidates at random from the pool's things that have been a target, or all of those if there are fewer. The others are drawn as usual from the rest of the pool, and the six are shuffled. Only on an open anniversary does a card say in which years it has been the target.
- A wrapped charm counts in the number of charms. Its giver sees its word, marked as wrapped, and everyone else sees the same little parcel.

### The score and the screens
- A year is golden if every guess was right, silver if some were, and tarnished if none was. The score is the group's, and nobody has their own.
- The score counts every year, and once an anniversary is over, it also says how many of those were golden. The reveal, the years and the dictionary's meanings mark them.
- A charm has helped to mean the target of each finished year whose clue it was in, whether or not anyone guessed it.
- A search finds the rows that have each of its words, even within a longer one, so "Year 2" also finds year 12. A year is found by all that its row shows, apart from its count of guesses. A charm is found by its word, the things that it has meant or was mistaken for, and what its Added column says.
- At any width from 320 pixels, the header is whole and no screen scrolls sideways, though the row of tabs may scroll by itself. A word that's too wide wraps, and the header shortens a long name.
