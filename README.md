# The Reunion of Long Words

A word puzzle in a web page. Elderly long words have come to a dance, and you pair them off by finding the short childhood word that survives, in order, inside both: **P**L**AN**E**T** and **PA**I**NT**ER both still carry PANT. Their extra letters fade, and they dance as children again. Some guests suit several others, but only one pairing leaves nobody sitting.

    stet run --watch                # serves it at http://127.0.0.1:8080
    stet prove --thorough           # proves the claims
    stet test --thorough --scripts  # runs the tests, some of them in Chromium
    stet release                    # writes the site to site/dist

It's written in Stet, whose pages are experimental, and needs Node 22.15 or later. It has only been tried in Chromium.

## Playing

- Pick any two guests, type their word, and press Enter. From its second letter, what you type lights up in every guest who carries it. A third pick replaces the second, and Escape clears both.
- A press that pairs a couple or sits them down counts once, whether it's on Dance, on a line of the dance card or of a key. For 600 ms, the same key or a press within 20 pixels does nothing, whatever is there by then. Any other press ends that wait and works at once, and Hint and the arrows count each press.
- To change your mind, pair a dancer with someone new, and the old partner sits down. The dance card keeps each match that you've found, and offers starting over once it has one.
- Hint names a guest, then their partner, then the outline of their word, and then the word.
- There are 100 nights each of 4, 6, 8 and 12 guests. Progress is saved in the browser, and a night's address brings a friend the same guests.
- The plain address, and each occasion, opens at the night last visited. A night counts as visited when you make a move on it, or reach it or leave it by one of the page's controls. Opening a link and doing nothing leaves your place where it was.
- On a phone of 375 by 667, a fresh night opens with every name and the word field in view. The empty ballroom gives up its room to them, and takes it back for the first dance.
- In a short window or with large text, you may have to scroll, and Undo may lie over a guest until you do. The owner has accepted this limit.
- In a high-contrast theme, light or dark, a picked guest takes the theme's highlight, and lit letters are underlined. Letters that would be dimmed are thinner instead.
- The closing explanation names together the guests who share the same word.

## Undo

"Undo" takes back your last move, with no question asked and no redo. It's in the corner under the form or the ending whenever there's a move to take back, and stays in view as the page scrolls. The Tab key reaches it between those and the dance card.

- **A move** is pairing a couple, "Dance again", "Sit down", a hint or starting over, if it changes the floor, the card or the hints. Anything else leaves the move before it to be taken back, including choosing tonight in the book. Pairing a dancing couple again with their names the other way round rewrites their line, so it's a move.
- **A move and then Undo leave the dancers, their words, the card and the hints on show just as they were.** Nobody is picked, the field is empty, and the page says what was taken back. The result is saved, and the night still counts as visited. A double press does no more than a single one.
- **A press of Undo always says what it took back, or that it took nothing back.** Like anything else that the page says of a move, that stays up while other tabs play other nights.
- **Undo never takes back or erases another tab's move, and never changes another night.** There's nothing to take back after an undo, a reload or a change of night, or once another tab has changed this night, by a move or by its own Undo, even if it then changed it back. That holds whether or not this tab's save has failed. Another tab's visit to this night, or play on others, doesn't matter.
- **The guest book still remembers a hint or a first finish that's taken back,** since you've seen the hint or the answer. This is the one way in which the night isn't as if the move had never been made: the book's rules come first. So a hint that's pressed by mistake still costs the star, and counts again if it's given again. Hints that come back when starting over is undone aren't counted again.

## The guest book

"Guest book" opens at tonight's occasion, with tonight pointed out. It shows any occasion's 100 nights, and how many are finished and starred. A starred night counts among the finished. Choosing a night opens it and counts as a visit, and a double press does no more than a single one. Just looking changes nothing. The arrow keys, Home and End move among the nights.

| Mark | The night |
|-|-|
| Starred | was first finished with no hints. False leads cost nothing |
| Finished | was first finished with hints, and the book gives how many |
| Begun | has never been finished, but has a match on its card or has ever had a hint |
| Unplayed | is any other, even if it's been visited |

- **A night is finished at the moment when nobody is left sitting.** Its result counts every hint given on it until then, in any tab, including those erased by starting over or by Undo. A hint that's given again after either counts again, and a press of Hint that gives nothing new doesn't count.
- **The first finish is written for good,** since the ending gives the answer away. No move, in any tab, changes or removes it, and nor does Undo. Starting over still clears the floor, the card and the hints.
- **The ending** sums up the present attempt, and shows the book's result. "Play the next night" goes to the occasion's next night that has never been finished, wrapping from 100 to 1. If there's none, the ending says so and offers the book. The arrows step by one.
- **"Copy result"** copies the book's result and the night's link, on two lines, or shows them if the browser won't copy.
- **The book and a copied result never give away a guest or a word.**

## Saves

- **The page never shows a move or a result that it failed to save without saying so.** "Your latest progress isn't saved." takes a strip at the top of the window, and is repeated at the ending and in the guest book. It can't be dismissed. Each later move tries to save again, and the warning goes once the progress is saved. The page has the rest of the window, and scrolls out of sight below the strip as it would at the window's edge. Undo and the focused control stay clear of it.
- **A sound save from any earlier version** opens with the same dancers, card and hints, and no warning. In one from before the book, a night with a full floor is finished, with the hints that were saved. Any other has never been finished, and its saved hints count.
- **Damage to one night's part of the save costs only that night,** and only that night's mark. Every night whose part can be read opens as it was left. If two parts name the same night, one with a seal is kept, or else the one that suits its guests. Nothing is guessed from a save that can't be parsed as a whole, though a tab that's already open keeps what it had, within the last limit below.
- **A night's hint count and first finish are sealed with a checksum,** along with which night it is. A part whose seal doesn't match can't be read, so a damaged number doesn't make a star or move one to another night. A part from before the book has no seal. It's held against its night's guests, and has no mark if none of it fits them.
- **The page says when some saved progress couldn't be read,** until a later move has been saved. Changing the night counts as a move. That save first sets the damaged text aside in the browser, under "reunion.unread", then "reunion.unread.2" and so on. It isn't offered back.
- **A match or a hint that can be read, but doesn't fit its night,** is dropped. The page gives the same warning, but only once that night is opened, and the text isn't set aside.
- **Each saved move or undo also leaves a random stamp beside the save,** under a key such as "reunion.stamp.tea-37". Undo uses it to notice another tab's move that the save doesn't show. It holds no progress, and the save's own layout is as it was.

There are four limits, and the owner has accepted them all.

- All nights share one save, so of two moves in different tabs within about 20 milliseconds, one may be lost, even on different nights.
- A tab whose save has failed may stay unsaved, as it does if another tab saves first. It goes on saying so. Other tabs don't know of its hints or finishes.
- A version from before the book, such as a tab that's been open since then, takes the new save for a damaged one. Its next move sets that text aside and saves without the book's part, so the marks are then those of a save from before the book.
- If the save can't be parsed as a whole and a newer tab moves first, an open tab may lose what it had.

## The rules, and how they're kept

### Proved

The proofs cover the rules and what goes into the save. For every rule below, the page's own part is only tested: which move a press makes, that each move is saved, the trip through the browser's storage, other tabs, reading the word files, and all that's drawn or said.

These hold for any dictionary and any guests.

- **A word is accepted exactly when** the guests are two different people, and it's in the dictionary, has at least four letters, and appears in order in both of them. A refused word leaves the floor, the card and the hints as they were.
- **Each guest has one partner at a time,** who dances with them alone. Cutting in sits the old partners down and disturbs nobody else. Nor does sitting a couple down, and a hint moves nobody.
- **A guest list has exactly one pairing that includes everyone,** counting every word in the dictionary, and it has no name twice. The floor is full exactly when nobody is sitting, and then it has that pairing.
- **A dead end is found exactly when** some guests are sitting and no two of them share a word. It's never found while every couple on the floor is right.
- **The dance card** has only valid matches, one line for a couple, and a line for everyone who's dancing. Pairing, sitting down and hints never take a couple off it.
- **A hint** is about a guest who isn't yet with their true partner, and could dance with nobody else, apart from guests who are already rightly paired. A guest's four hints come in order, the word that they give would be accepted, and pairing the two never parts a couple who were right.
- **The seating** has each guest once, in alphabetical order, and the list of couples has each dancing couple once.
- **The letters picked out in a name** spell the word, in order, whenever the name carries it.

These are about the game's own nights.

- **A night is checked and played with all the known words,** and has its occasion's number of guests. No save, however damaged, changes its guests or words, or breaks a rule above, but a damaged one can lose progress.
- **A saved night opens with the same dancers, card and hints,** as long as its guests and the word lists haven't changed. Saving one night leaves the others as they were, and a night that was never saved opens with an empty card and no hints.
- **Every night that can be read from a damaged save is kept,** and none is made up. Which parts can be read, and the choice between two for one night, are only tested.
- **A saved match or hint that doesn't fit its night is noticed** when that night opens, and a sound night is never taken for one that doesn't fit. Damage that still fits the rules, such as a dancing couple changed to a sitting one, isn't noticed.
- **No move changes or removes a first finish,** on any night, or changes another night's mark. The seal that it writes always matches. That the seal catches damage is only tested.
- **A night's first finish is written exactly when** a move first leaves nobody sitting. It has the count of all the night's hints until then, which never goes down, and it's starred exactly when that's 0.
- **Each night's mark** follows from its first finish, hints and card, as the table above says. Working those out for a save from before the book is only tested.
- **The next night to play** is the occasion's next that has never been finished, and there's none exactly when all 100 have been.
- **Undo puts back the dancers, words, card and hints** that the page kept from before the move. That it keeps the right ones, and which presses are moves, are only tested.
- **Undo never changes another night, and does nothing if this night's save is no longer as the move left it.** Noticing another tab's move in any other way is only tested, as when it leaves the night looking the same or this tab's save has failed.
- **Undo keeps the night's first finish, never lowers its count of hints, and leaves a seal that matches.** That it never counts a hint twice is partly proved: the proof assumes that the hints from before the move had been counted.
- **A night only starts over after a yes** in a dialog. This proof rests on Stet's experimental model of pages. That the yes erases the night, and that no other move erases it by saving an older card, are only tested.

Each rule says what's true once a step has finished, and not that it can't crash. Only pairing two guests and finding a hint's word are also proved never to crash.

### Checked at run time

The search that chooses guests isn't proved to end, or to find a good list. Each list is checked by proved code when its night is opened, and one that failed would stop the page.

### Only tested

- All 400 nights open, and a separate brute-force count finds one pairing in each. Everyday words are enough to reach it, hints give only those, and every night has false leads.
- All 400 nights keep their published guests, both in native code and in the page's JavaScript.
- The known words are all those in the two lists, each fits in the field, and the lists haven't shrunk. Only ten obscenities are looked for.
- Everything that the page draws or says, including the wording of hints, the totals and the closing explanation. Eight shuffled games, each in two tabs, are compared with a plain model after every move and undo.
- That each move is saved, and reloading, several tabs at once, every control in a tab that missed a save, full storage and a save from the first release.
- The warning of a failed save. In six shuffled games in two tabs, with storage filling and freeing, each tab shows what a reload would or else warns. The warning stays in view, and clear of Undo and the focused control, in six sizes of window.
- Damaged saves and their warning, with nine kinds of damage to each of three nights, and in tabs that are already open.
- The guest book as it's drawn: its signs, spoken names and totals, its keys, that looking changes nothing, and that it and a copied result name no guest or word. Marks are compared with a plain model over generated games, from new saves and old, and at the end of the games in two tabs.
- Undo on the page: each kind of move, what it says, the keyboard, other tabs, missed and damaged saves and full storage, and that it stays in view. Another tab's Undo, hint, "Sit down" and starting over are each tried with this tab's move saved and unsaved. Marks are compared with a plain model over generated games in which any move may be taken back.
- That a damaged seal, count or night's number is noticed and makes no star.
- That a double press leaves the page as a single one does, by mouse, finger, Enter and Space, when it pairs a couple or is on any line of the dance card, on Undo or in the guest book.
- Links to a night, and which night was last visited, which four shuffled walks compare with a plain model.
- The layout from 320 to 1440 pixels wide, on the nights with the longest words and names, and that a fresh night is all in view on three sizes of phone, with and without a touch screen.
- That in Chromium's light and dark forced colors, all through one night and in each dialog, every letter outside the ballroom's picture has a contrast of 4.5 to 1, and picks and lit letters stand out. That's test/contrast.mjs, which finds Chromium on PATH or by CHROME_PATH. No real contrast theme has been tried.

With all 400 nights finished, the book opened in about 0.1 s in Chromium. That was timed by hand.

Tests see which letters are marked to fade, but the animations have only been looked at. The music's button and one bar are tested, but nobody has listened to it.

## The words

The lists in site/src/words were written for this game, and aren't a published dictionary, so a real word may be missing. The game knows about 7,500 short words, of which 1,500 count as everyday, and it leaves out obscenities.

**The 400 published nights keep their guests for good.** Guests are chosen from the lists by a seed, so changing a list can change who comes to any night. An edit that would change a night's guests, or give it a second pairing, is not to be made. The published guests are in site/src/golden/guest_lists.txt, and if the test "every night keeps its guests" fails, undo the edit and leave that file alone. The page reads it too, to mark an old save's nights without choosing all their guests again.

So RASE, RETE and ORLE stay refused. Each would give some night a second pairing, as RASE would rehearsal-40. The owner has also chosen to leave out PANTO, CATION and ARIL.

## The code

| In site/src | What it has |
|-|-|
| letters, dictionary, party, floor, hints, evening | The rules and their claims, with no vars or views |
| word_lists, night, invitations | The words, and how a night's guests are chosen |
| marks | What the guest book remembers of a night, its mark, and their claims |
| diary | What's saved, how a damaged save is salvaged, how a move is taken back, and their claims |
| wording, looks, tune | Sentences, faces and the waltz, as plain functions |
| game | The page's state, and the player's moves |
| stamps | Noticing that another tab has made a move on a night |
| presses | Dropping the rest of a double press |
| copier | The clipboard, behind a port that tests can replace |
| unsaved | The warning that progress isn't saved |
| app, and the rest | The views, most with a style sheet of their own |

The page uses Stet's look, icons, tabs, dialogs and toasts. It leaves out the combobox, since suggestions would give the words away; data_table, since the dance card is a short list with nothing to sort or filter, and the guest book is a grid of buttons with no columns; list_keys, since it moves along one axis and the book has two; extra/undo, since there's one step, no redo, and the book's part mustn't go back; a toast for Undo, since the button has to stay for as long as there's a move to take back; a toast or Stet's own notice for a failed save, since either can be dismissed, and lies over the form on a phone; shortcuts, since no key is a command of its own; and tooltips, since nothing needs more than a button's own title.
