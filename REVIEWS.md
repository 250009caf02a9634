# Reviews

## 2027-01-08, at 99c12e7
One small bug was found. No secret leaked, no saved game was lost, and nothing panicked.

### What was tried
All of it was on the built server and in Chromium, apart from the day's wait, which was simulated.
- Twelve random games, of 301 years and 96 corrections in all, against a separate model of the pool, the deal and each thing's years. Each ended with `kill -9` and a restart.
- Repeated and simultaneous guesses, and two corrections to one name racing two players who begin a year.
- A stranger, an admin and a former host making the host's calls or looking in. A removed player's open screen. The wrapped word in the HTML of each of a guesser's tabs.
- Odd names for things and charms, and about 60 pairs of words against the match, in several scripts.
- On the page: double clicks, a correction while offline or slow or while the list changes, a story in two tabs and two bracelets, a stale confirmation, and hurrying a year after a day.
- A pool of 300 and 100 years, on the server and on the page.

### Bugs
**1. The pool drops a thing that's plainly different from another, without saying so.**
- Input: start a bracelet with these 13 lines: paris, Owl, Kite, Tent, Drum, Fog, "🏴󠁧󠁢󠁥󠁮󠁧󠁿 Rugby", "🏴󠁧󠁢󠁳󠁣󠁴󠁿 Rugby", "🏴󠁧󠁢󠁷󠁬󠁳󠁿 Rugby", "🇫🇷 Rugby", "🇮🇹 Rugby", "2⁵" and "25". The first three flags are England's, Scotland's and Wales's.
- Right answer: 13 things. NOTES.md skips a line only for its capitals or a hyphen, and says that a sign makes a different thing.
- What it did: it started with 10 things and no message. Scotland, Wales and "25" were missing, though France and Italy were both kept. Adding "25" then says "There was nothing new to add.", and correcting "Kite" to "25" is refused with "The pool already has “2⁵”." A correction to Scotland's is refused in the same way.

### For the owner to decide
Each of these was seen. All follow README.md or NOTES.md, or could be what's wanted.
- **A giver can all but name a candidate.** With Wolf, Knife, Owl and 東京タワー on the cards, "wolves", "knives", "0wl" and "東京" were each accepted as the new charm and jingled. "goes" also gets past "Go", "AIs" past "AI", and "tshirt" past "T-shirt/jeans".
- **A typo can't be corrected while it's on a card,** which is when it gets noticed. In a pool of six that's every thing, for as long as a year is open, and any player can begin the next. While a charm is wrapped, even saving the same name is refused. These are the open questions in NOTES.md.
- **A mistaken correction can't always be undone.** Year 1's target was "Owl", which was removed. The host corrected "paris" to "Owl" and back. Year 1 now counts for "paris", and "Owl" starts afresh when it's added again.
- **A year whose clue nobody answers can't be ended,** even by the host, since it can be neither closed nor passed on until someone guesses.
- **Some ordinary words can't be charms,** since they're spelled with an invisible joiner or a dot: Persian "می‌خواهم", Sinhala "ශ්‍රී" and Catalan "col·legi". The refusal only says that a charm is one word.
- **"The host gives first" means whoever started the bracelet.** If Ann makes Bo the host before year 1, Ann still gives first.
- **The header is too wide for a screen of 360 pixels.** "Sign out" is cut off, and the page scrolls sideways.
