# Reviews

## 2027-01-08, at 99c12e7
One small bug was found. No secret leaked, no saved game was lost, and nothing panicked.

### What was tried
All of it was on the built server and in Chromium, apart from the day's wait, which was simulated.
- Twelve random games, of 301 years and 96 corrections in all, against a separate model of the pool, the deal and each thing's years. Each ended with `kill -9` and a restart.
- Repeated and simultaneous guesses, and two corrections to one name racing two players who begin a year.
- A stranger, an admin and a former host making the host's calls or looking in. A removed player's open screen. The wrapped word in the HTML of each of a guesser's tabs.
- Odd names for things and charms, and about 60 pairs of words against the match, in several scripts.
- On the page: double clicks, a correction while offline or slow or while the list changes, a story in two tabs and two bracelets, a stale confirmation, and hurrying a year after a day.
- A pool of 300 and 100 years, on the server and on the page.

### Bugs
**1. The pool drops a thing that's plainly different from another, without saying so.**
- Input: start a bracelet with these 13 lines: paris, Owl, Kite, Tent, Drum, Fog, "🏴󠁧󠁢󠁥󠁮󠁧󠁿 Rugby", "🏴󠁧󠁢󠁳󠁣󠁴󠁿 Rugby", "🏴󠁧󠁢󠁷󠁬󠁳󠁿 Rugby", "🇫🇷 Rugby", "🇮🇹 Rugby", "2⁵" and "25". The first three flags are England's, Scotland's and Wales's.
- Right answer: 13 things. NOTES.md skips a line only for its capitals or a hyphen, and says that a sign makes a different thing.
- What it did: it started with 10 things and no message. Scotland, Wales and "25" were missing, though France and Italy were both kept. Adding "25" then says "There was nothing new to add.", and correcting "Kite" to "25" is refused with "The pool already has “2⁵”." A correction to Scotland's is refused in the same way.

### For the owner to decide
Each of these was seen. All follow README.md or NOTES.md, or could be what's wanted.
- **A giver can all but name a candidate.** With Wolf, Knife, Owl and 東京タワー on the cards, "wolves", "knives", "0wl" and "東京" were each accepted as the new charm and jingled. "goes" also gets past "Go", "AIs" past "AI", and "tshirt" past "T-shirt/jeans".
- **A typo can't be corrected while it's on a card,** which is when it gets noticed. In a pool of six that's every thing, for as long as a year is open, and any player can begin the next. While a charm is wrapped, even saving the same name is refused. These are the open questions in NOTES.md.
- **A mistaken correction can't always be undone.** Year 1's target was "Owl", which was removed. The host corrected "paris" to "Owl" and back. Year 1 now counts for "paris", and "Owl" starts afresh when it's added again.
- **A year whose clue nobody answers can't be ended,** even by the host, since it can be neither closed nor passed on until someone guesses.
- **Some ordinary words can't be charms,** since they're spelled with an invisible joiner or a dot: Persian "می‌خواهم", Sinhala "ශ්‍රී" and Catalan "col·legi". The refusal only says that a charm is one word.
- **"The host gives first" means whoever started the bracelet.** If Ann makes Bo the host before year 1, Ann still gives first.
- **The header is too wide for a screen of 360 pixels.** "Sign out" is cut off, and the page scrolls sideways.

## 2027-01-08, a second look, at 85d5d32
This looked where the review above didn't, and the code is the same. Three small bugs were found. No secret leaked, no acknowledged move was lost in a crash, and nothing panicked.

### What was tried
All of it was on the built server and in Chromium.
- Accounts: joining from an invitation link, a wrong code, a taken address, staff invitations, staff reaching above their rank, resets, a changed password and a disabled host.
- A shared browser: Back after signing out, a session that ends in the middle of a clue, someone else signing in there, a jump between two bracelets, and nine tabs at once.
- Calls from a page at another origin, one account repeating another's request key, and HTML in names, titles and things.
- Saved data: an upgrade from before anniversaries with years open, an old build on new data, a second server on one folder, a linked folder, and writes that run out of room. Each file of the store was cut short, damaged and removed. A log that's cut short starts with the moves that are left, and warns of it. Backups weren't tried.
- The page's warning about a new charm against the server's answer, for about 1,500 words. The spread of the target over 6,000 deals. Races for the last seats, and for a person's 50th bracelet.
- The dictionary and the score after 43 years against a separate count, and both tables' search and sorting.
- A story that's too long or is typed in while it's saved, and a guess across a crash, a reload, two devices and a spell offline.

### Bugs
**1. The pool keeps some things twice, and deals both.**
- Input: start a bracelet with İzmir, izmir, Owl, Kite, Tent and Drum, and begin a year. Or, in a pool that has "İzmir", correct "Kite" to "izmir".
- Right answer: the start is refused for having five different things, and the correction as a repeat. NOTES.md skips a thing "whatever its capitals, and with a hyphen for a space", and "İ" is Turkish's capital "i".
- What it did: it accepted both. Year 1 had a card for "İzmir" and another for "izmir", so a guesser who understands the clue can still be wrong. It also kept and dealt "ışık" beside "IŞIK", and "Ice cream" beside "Ice‑cream" with a no-break hyphen (U+2011).

**2. In some scripts, the page cuts a charm off at 10 letters.**
- Input: on the start screen, enter the 12 Adlam letters "𞤢𞤣𞤤𞤥𞤦𞤧𞤨𞤩𞤪𞤫𞤬𞤭" (U+1E922 to U+1E92D) as a charm, and start the bracelet. Adlam is used to write Fula.
- Right answer: a charm of 12 letters. NOTES.md allows "up to 20 letters or digits, in any script", and the server accepts this one when it's sent directly.
- What it did: it dropped the last two letters with no message, and the first 10 became a charm for good. The giver's field for a new charm also stops at 10.

**3. Searching the years for "Year 2" finds nothing.**
- Input: finish three years, open the Years tab, and search for "Year 2".
- Right answer: the row that reads "Year 2".
- What it did: it said "No results". Searching for "2" finds it.

### For the owner to decide
Each of these was seen, and could be what's wanted.
- **Nobody can take over from a host who's gone.** With the host's account disabled, the others could play on, but couldn't remove the host or name another. The host stayed among the guessers, and only the host can change the pool or see the link.
- **A late "Begin year 1" can begin year 2.** Cy pressed it while offline, and the others played year 1. When Cy's network came back, year 2 was dealt, though nobody had asked for it.
- **Two things can look the same.** "Bo's boat" and "Bo’s boat" are both kept, since they differ in a sign. Which apostrophe gets typed often depends on the device.
- **Two people can have the same name,** and a name is all that other players are shown, even when the host removes one. Nobody can change their name later.
- **A thing with a comma reads as two.** In the dictionary, a charm was mistaken for "Paris, Texas, Café Noir".
- **A search misses some of what its table shows.** "Anniversary" finds no years. In the dictionary, a player's name doesn't find the charms that they added.
