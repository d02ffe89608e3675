# The Reunion of Long Words

A word puzzle in a web page. Elderly long words have come to a dance, and you pair them off by finding the short childhood word that survives, in order, inside both: **P**L**AN**E**T** and **PA**I**NT**ER both still carry PANT. Their extra letters fade, and they dance as children again. Some guests suit several others, but only one pairing leaves nobody sitting.

    stet run --watch                # serves it at http://127.0.0.1:8080
    stet prove --thorough           # proves the claims
    stet test --thorough --scripts  # runs the tests, some of them in Chromium
    stet release                    # writes the site to site/dist

It's written in Stet, whose pages are experimental, and needs Node 22.15 or later. It has only been tried in Chromium.

## Playing

- Pick any two guests, type their word, and press Enter. What you type lights up in every guest who carries it. A third pick replaces the second, and Escape clears both.
- To change your mind, pair a dancer with someone new, and the old partner sits down. The dance card keeps each match that you've found.
- Hint names a guest, then their partner, then the outline of their word, and then the word.
- There are 100 nights each of 4, 6, 8 and 12 guests. Progress is saved in the browser, and a night's address brings a friend the same guests.

## The rules, and how they're kept

These are proved, for any dictionary and any guests.

- **A word is accepted exactly when** the guests are two different people, and it's in the dictionary, has at least four letters, and appears in order in both of them. A refused word leaves the floor as it was.
- **Each guest has one partner at a time,** who dances with them alone. Cutting in sits the old partners down and disturbs nobody else.
- **A party has exactly one pairing that includes everyone,** counting every word in its dictionary. The floor is full exactly when nobody is sitting, and then it has that pairing. The code that chooses guests isn't proved: each list is checked by proved code when its night is opened, and one that failed would stop the page.
- **A dead end is found exactly when** some guests are sitting and no two of them share a word.
- **The guest chosen for the next hint** isn't yet with their true partner, and could dance with nobody else, apart from guests who are already rightly paired.
- **The places found for a word's letters** in a name spell it, in order.

These are only tested.

- All 400 nights open, and a separate brute-force count finds one pairing in each. Everyday words are enough to reach it, and every night has false leads.
- Everything that the page draws or says, including the wording of hints, the list of couples on the floor, the totals and the closing explanation.
- Saving, reloading, several tabs at once, and damaged saves. A save is replayed through the proved rules, so it can't break them.
- The layout, from 320 to 1440 pixels wide.

The animations have only been looked at. The music's button and first bar are tested, but nobody has listened to it.

## The words

The lists in site/src/words were written for this game, and aren't a published dictionary, so a real word may be missing. The game knows about 7,500 short words, of which 1,500 count as everyday, and it leaves out obscenities. Guests are chosen from the lists by a seed, so **changing a list can change who comes to any night,** and saved matches that no longer fit are dropped.

## The code

| In site/src | What it has |
|-|-|
| letters, dictionary, party, floor, hints, evening | The rules and their claims, with no vars or views |
| word_lists, night, invitations | The words, and how a night's guests are chosen |
| diary, wording, looks, tune | Saving, sentences, faces and the waltz, as plain functions |
| game | The page's state, and the player's moves |
| app, and the rest | The views, most with a style sheet of their own |

The page uses Stet's look, icons, tabs, dialogs and toasts. It leaves out the combobox, since suggestions would give the words away; data_table, since the dance card is a short list with nothing to sort or filter; shortcuts, since the only keys are Enter and Escape; and tooltips, since nothing needs more than a button's own title.
