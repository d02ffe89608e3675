# The Reunion of Long Words

This is a word puzzle in a web page. Elderly long words have come to a dance, and you pair them off by finding the short childhood word that survives, in order, inside both: **P**L**AN**E**T** and **PA**I**NT**ER both still carry PANT. Some guests suit several others, but only one pairing leaves nobody sitting.

## Starting it

You need Stet, whose pages are experimental, and Node 22.15 or later. Run this at the top of the project, and open http://127.0.0.1:8080. The game has only been tried in Chromium.

    stet run

## Your first night

The game opens at Rehearsal 1, whose guests are CHARIOT, CLARINET, PAINTER and PLANET.

1. Pick PLANET and CLARINET, type `lane`, and press Enter. Their extra letters fade and they dance, but the page says "No two guests who are still sitting share a word. Someone will have to cut in."
2. Pick PLANET and PAINTER, type `pant`, and press Enter. The page says "PLANET and PAINTER were both PANT once. CLARINET sits down."
3. Pick CHARIOT and CLARINET, type `cart`, and press Enter. The page says "Nobody is left sitting." and "In the guest book: finished with no hints ★".

"Play the next night" then brings new guests.

## The rules

### Playing

- A couple's word has to be one that the game knows, have at least four letters, and appear in order in both names. Gaps are allowed.
- From its second letter, what you type lights up in every guest who carries it. A third pick replaces the second, and Escape clears both.
- To change your mind, pair a dancer with someone new, and the old partner sits down. The dance card keeps each match that you've found. Once it has one, it offers starting over, which clears the floor, the card and the hints.
- Hint names a guest, then their partner, then the outline of their word, and then the word.
- A double press counts once if it pairs a couple, sits them down, is on Undo, opens the guest book or chooses a night there. For 600 ms, the same key or a press within 20 pixels does nothing, whatever is there by then. Any other press ends that wait and works at once. Hint and the arrows count each press.

### Nights

- There are four occasions, with 4, 6, 8 and 12 guests, and each has 100 nights. The arrows step through them one at a time. A night's address brings a friend the same guests.
- The plain address, and each occasion, opens at the night last visited. A night counts as visited when you make a move on it, even one that you take back, or reach it or leave it by one of the page's controls, including the guest book. Opening a link and doing nothing leaves your place where it was.
- The ending sums up the present attempt and shows the book's result. Its explanation names together the guests who share the same word.
- "Play the next night" goes to the occasion's next night that has never been finished, wrapping from 100 to 1. If there's none, the ending says so and offers the book.
- "Copy result" copies the book's result and the night's link, on two lines, or shows them if the browser won't copy.

### The guest book

"Guest book" opens at tonight's occasion, with tonight pointed out. It shows any occasion's 100 nights, and how many are finished and starred. A starred night counts among the finished. The arrow keys, Home and End move among the nights, and choosing one opens it. Just looking changes nothing. Neither the book nor a copied result ever gives away a guest or a word.

| Mark | The night |
|-|-|
| Starred | was first finished with no hints. False leads cost nothing. |
| Finished | was first finished with hints, and the book gives how many. |
| Begun | has never been finished, but has a match on its card or has ever had a hint. |
| Unplayed | is any other, even if it's been visited. |

- **A night's first finish is written for good,** at the moment when nobody is left sitting, since the ending gives the answer away. Nothing that you do in any tab changes or removes it, not even Undo or starting over.
- **Its result counts every hint given on that night until then,** in any tab, even one that was erased by starting over or by Undo. So a hint that's pressed by mistake still costs the star. An erased hint counts again if it's given again, but not if it comes back because starting over was undone. A press of Hint that gives nothing new doesn't count.

### Undo

"Undo" takes back your last move, with no question asked and no redo. Whenever there's a move to take back, it's in the corner under the form or the ending, and stays in view as the page scrolls. The Tab key reaches it between those and the dance card.

- **A move** is pairing a couple, "Dance again", "Sit down", a hint or starting over, if it changes the floor, the card or the hints. Pairing a dancing couple with their names the other way round rewrites their line, so it's a move. Anything else leaves the move before it to be taken back, including choosing tonight in the book.
- **A move and then Undo leave the dancers, their words, the card and the hints on show just as they were.** Nobody is picked, the field is empty, and the result is saved. Only the guest book's hints and first finish don't go back.
- **A press of Undo always says what it took back, or that it took nothing back.** Like anything else that the page says of a move, that stays up while other tabs play other nights.
- **Undo never takes back or erases another tab's move, and never changes another night.** There's nothing to take back after an undo, a reload or a change of night, or once another tab has changed this night, by a move or by its own Undo, even if it then changed it back. That holds whether or not this tab's save has failed. Another tab's visit to this night, or its play on others, doesn't matter.

### Saves

Progress is saved in the browser.

- **The page never shows a move or a result that it failed to save without saying so.** "Your latest progress isn't saved." takes a strip at the top of the window, and is repeated at the ending and in the guest book. It can't be dismissed. Each later move tries to save again, and the warning goes once the progress is saved. The page scrolls out of sight under the strip, but Undo and the focused control stay clear of it.
- **A sound save from any earlier version** opens with the same dancers, card and hints, and no warning. In one from before the guest book, a night with a full floor is finished, with the hints that were saved. Any other has never been finished, and its saved hints count.
- **Damage to one night's part of the save costs only that night and its mark.** Every night whose part can be read opens as it was left. If two parts name the same night, one with a seal is kept, or else the one that suits its guests. Nothing is guessed from a save that can't be parsed as a whole.
- **A night's hint count and first finish are sealed with a checksum,** along with which night it is. A part whose seal doesn't match can't be read, so a damaged number doesn't make a star or move one to another night. A part from before the book has no seal. It's held against its night's guests, and has no mark if none of it fits them.
- **The page says when some saved progress couldn't be read,** until a later move or change of night has been saved. That save first sets the damaged text aside in the browser, under "reunion.unread", then "reunion.unread.2" and so on. It isn't offered back.
- **A match or a hint that can be read, but doesn't fit its night,** is dropped. The page gives the same warning, but only once that night is opened, and the text isn't set aside.
- **Each saved move or undo leaves a random stamp beside the save,** under a key such as "reunion.stamp.tea-37". It holds no progress. Undo uses it to notice another tab's move that the save doesn't show.

Saving has four limits.

- All nights share one save, so of two moves in different tabs within about 20 milliseconds, one may be lost, even on different nights.
- A tab whose save has failed may stay unsaved, as it does if another tab saves first. It goes on saying so, and other tabs don't know of its hints or finishes.
- A version from before the guest book takes today's save for a damaged one. A tab that's been left open since then fails to save, says so, and leaves the marks alone. But if that version is loaded afresh, its first move sets the text aside and saves without the book's part. The marks are then those of a save from before the book.
- If the save can't be parsed as a whole, a tab that's already open keeps what it had, but may lose that if a newer tab moves first.

### Screens

- On a phone of 375 by 667, a fresh night opens with every name and the word field in view. The empty ballroom gives up its room to them, and takes it back for the first dance.
- In a short window or with large text, you may have to scroll, and Undo may lie over a guest until you do.
- In a high-contrast theme, light or dark, a picked guest takes the theme's highlight, and lit letters are underlined. Letters that would be dimmed are thinner instead.

### The words

The lists in site/src/words were written for this game, so a real word may be missing. The game knows about 7,500 short words, of which 1,500 count as everyday, and it leaves out obscenities.

**The 400 published nights keep their guests for good.** Guests are chosen from the lists by a seed, so don't make an edit that would change a night's guests or give it a second pairing. The published guests are in site/src/golden/guest_lists.txt, which the page also reads to mark an old save's nights. If the test "every night keeps its guests" fails, undo the edit and leave that file alone.

RASE, RETE and ORLE are refused because each would give some night a second pairing, as RASE would rehearsal-40. PANTO, CATION and ARIL are also left out on purpose.

## What is proved

The proofs cover the rules and what goes into the save. The page's own part in each is only tested: which move a press makes, saving it, other tabs, reading the word files, and all that's drawn or said.

- **A word is accepted exactly when** it meets the rule above, for two different guests. A refused word changes nothing. The letters picked out in a name that carries a word spell it in order.
- **Each guest has one partner at a time,** who dances with them alone. Cutting in or sitting a couple down disturbs nobody else, and a hint moves nobody. The seating has each guest once, alphabetically, and the list of couples has each dancing couple once.
- **A night has exactly one pairing that includes everyone,** counting all the known words, and a full floor has that pairing. It has its occasion's number of guests, and no name twice.
- **A dead end is found exactly when** some guests are sitting and no two of them share a word, and never while every couple on the floor is right.
- **The dance card** has only valid matches, one line for a couple, and a line for everyone who's dancing. Pairing, sitting down and hints never take a couple off it.
- **A hint** is about a guest who isn't yet with their true partner, and could dance with nobody else, apart from guests who are already rightly paired. The four hints come in order, their word would be accepted, and following them never parts a couple who were right.
- **A saved night opens with the same dancers, card and hints,** as long as its guests and the word lists haven't changed. Saving it leaves other nights and their marks alone, and a night that was never saved opens empty.
- **No damaged save changes a night's guests or words, or breaks a rule above.** Every night that can be read is kept, and none is made up. Which parts can be read, and the choice between two for one night, are only tested.
- **A saved match or hint that doesn't fit its night is noticed** when that night opens, and a sound night is never mistaken for one. Damage that still fits the rules, such as a dancing couple changed to a sitting one, isn't noticed.
- **A first finish is written exactly when** a move first leaves nobody sitting, with the count of all the night's hints. No move changes it or lowers that count, and the seal that a move writes always matches. That the seal catches damage is only tested.
- **Each night's mark and the next night to play** are as the rules above say. In a save from before the book, a match is held to the same rule for a word, but the rest of working out its marks is only tested.
- **Undo puts back the dancers, words, card and hints** that the page kept from before the move. It never changes another night, and does nothing if this night's save is no longer as the move left it. That the page keeps the right ones, and notices another tab's move in any other way, is only tested.
- **Undo keeps the first finish, never lowers the count of hints, and leaves a seal that matches.** It counts no hint twice, assuming that those from before the move had been counted.
- **A night only starts over after a yes** in a dialog. This proof rests on Stet's experimental model of pages. That the yes erases the night, and that no other move does, is only tested.

These say what's true once a step has finished. Only pairing two guests and finding a hint's word are also proved never to crash. The search that chooses guests isn't proved to end or to succeed. Its list is checked whenever a night is opened, and a bad one would stop the page.

## What is only tested

- **All 400 nights** open with their published guests, and a separate count finds one pairing in each. Everyday words are enough to reach it, hints give only those, and every night has false leads.
- **The known words** are all those in the two lists, and each fits in the field. Only ten obscenities are looked for.
- **The page** is read back by the tests, which also play the first night above. Shuffled games in two tabs are compared with a plain model after every move and undo, and so are the marks and the night last visited.
- **Saving and Undo** are tried with reloads, several tabs, missed saves, full storage and nine kinds of damage. Saves with and without a seal are written out in the tests, so a change to the layout or the seal is caught.
- **A double press** is compared with a single one, by mouse, finger, Enter and Space.
- **The layout** is tried from 320 to 1440 pixels wide, with the longest words and names, and with Undo and the warning of a failed save in view.
- **In Chromium's light and dark forced colors,** every letter outside the ballroom's picture has a contrast of 4.5 to 1 all through one night, and picks and lit letters stand out. No real contrast theme has been tried.

The animations have only been looked at. The music's button and one bar are tested, but nobody has listened to it. Speed has only been timed by hand.

## Working on it

    stet run --watch                # serves it, and follows your edits
    stet prove --thorough           # proves the claims
    stet test --thorough --scripts  # runs all the tests
    stet release                    # writes the site to site/dist

Some tests need Chromium, which is found on PATH or by CHROME_PATH. To run the check of high contrast alone, build the site and point the script at it.

    stet build
    SITE=site/tmp/site test/contrast.mjs

| In site/src | What it has |
|-|-|
| letters, dictionary, party, floor, hints, evening | The rules and their claims, with no vars or views |
| word_lists, night, invitations | The words, and how a night's guests are chosen |
| marks | What the guest book remembers of a night, and its mark |
| diary | The save's layout and seal, and how a move is written in it |
| diary/ | The diary's other parts: replay, salvage, undo, book and before_book |
| wording, looks, tune | Sentences, faces and the waltz, as plain functions |
| game | The night on show, and the player's moves |
| save | The diary in the browser's storage, whether it's sound, damaged or unsaved |
| last_move | When there's a move to take back, and noticing another tab's change |
| damage, unsaved | The warnings that progress couldn't be read, and that it isn't saved |
| presses | Dropping the rest of a double press |
| copier | The clipboard, behind a port that tests can replace |
| app, and the rest | The views, most with a style sheet of their own. Shared colors and sizes are in site/style.css |
| *.tests | The tests, each file named for its subject |
| helpers/ | What the tests share, including answers that are worked out apart from the game's code |

The page uses Stet's look, icons, tabs, dialogs and toasts, and leaves out these parts.

- The combobox would give the words away.
- data_table and list_keys don't suit a short card or a grid of buttons.
- extra/undo has many steps and redo, and would take back the book's part.
- A toast or a notice can be dismissed, so neither suits Undo or a failed save.
- Nothing needs shortcuts or tooltips.
