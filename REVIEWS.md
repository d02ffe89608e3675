# Reviews

## 2027-01-09, after Undo (71de1ed)

Two small bugs, both in a tab whose save has failed while a second tab is open. Neither loses saved progress, and I found none in ordinary play.

### What I tried

All of it was on the built page in Chromium, with no real phone or screen reader.

- 1,560 random steps in two tabs, 166 of them undos, against a model of my own. The floor, the card, the hints, the book's counts and whether Undo was offered always agreed.
- What lies under a button once it's been pressed, in twelve sizes of window, and double presses by mouse, finger and key. A second tap that landed on Hint was dropped. Undo stayed in view at every scroll position, in five sizes.
- Fourteen kinds of damage to a save, full and blocked storage, Back, odd links, and accents, emoji and spaces in the field.
- A save from before the book with all 400 nights finished. Opening the book and Undo each took about 50 ms.
- A count of my own found one pairing in each of the 400 nights. No obscenity is among the words that a hint or an explanation can show.

I didn't try again the three limits on saves that the owner has accepted.

### Bugs

**1. A tab whose save has failed still offers Undo after another tab has changed the night by its own Undo.**

- Input: open tea-37 in two tabs. In the first, pair COMPANION and SUBMARINE with MAIN. Fill the browser's storage. In the second, pair TRAMPOLINE and GRAMOPHONE with RAMP, which can't be saved. Press Undo in the first, and then in the second.
- Right: the second has nothing to take back, or says that nothing was taken back. The ticket and README.md both say so "once another tab has changed this night".
- Seen: the second keeps its button. Pressing it takes both MAIN and RAMP off its floor and card, and the page gives only its usual prompt.

**2. Undo doesn't say what it took back, if the move wasn't saved and another tab has since played another night.**

- Input: open tea-37 in one tab, and rehearsal-1 in a second. In the first, pair COMPANION and SUBMARINE with MAIN, fill the storage, and pair TRAMPOLINE and GRAMOPHONE with RAMP. Free the storage. In the second, pair PLANET and PAINTER with PANT. Press Undo in the first.
- Right: "Took back pairing TRAMPOLINE and GRAMOPHONE with RAMP." The ticket says that the page says what was taken back, and that play on other nights doesn't matter.
- Seen: RAMP is taken back, but the page says "Pick two guests who hide the same short word. Leave nobody sitting."

### For the owner to decide

1. **Should Undo give back the star that a mistaken Hint cost?** On a fresh rehearsal-1, press Hint and Undo twice over, and finish. The ending says "no false leads and no hints", and under it "finished with 2 hints", which stands for good. README.md gives this as a rule, but the ticket asks for the night "as if I'd never made it", because of a thumb that hits the wrong button. Likewise, a night stays starred when its last pairing is undone.
2. **Should a double press of "Sit down" count once?** On tea-37, pair COMPANION and SUBMARINE with MAIN, and press "Sit down" twice, 150 ms apart. The second press is "Dance again", so they're still dancing. Undo then sits them down, and the move before is out of reach.
3. **May Undo lie over a guest in a short window?** At 375 by 553, on ball-13, pair NEWSPAPER and ENTERTAINER with NEAR. Undo covers MEMORABLE's portrait and first letters, and a tap there takes NEAR off the card, with no redo. At 375 by 667, the notice of a failed save covers Undo until it's dismissed.
4. **Should a night's card be guarded against damage, as its result is?** Change a couple's `"is_dancing"` to false in the save, or empty `"hinted"`, and the night opens that way with no warning. A save of `{}` opens as no progress, also with no warning. Change MAIN to MAIX and there is a warning, but the next save drops the match and keeps no copy, as README.md says.

## 2027-01-09, a second look (17b2b28)

One small bug, in a high-contrast theme. I found none in the rules, the hints or the guest book. The code hasn't changed since the review above, so its two bugs and four questions still stand.

### What I tried

All of it was on the released page in Chromium. Phones and themes were emulated, and I had no screen reader.

- All 400 nights in one tab, played to the end by hints alone. Every hint, explanation and count of hints agreed with my own reckoning from the word lists. No night took over 0.1 s to open, and the heap stayed under 6 MB.
- Saves made by playing three earlier versions, rebuilt from 8a18a84, a242cba and b80731a. Each opened with the same card, the right marks and no warning.
- The three accepted limits on saves. Moves in two tabs at the same instant lost one in 8 tries of 8, and moves 10 ms or more apart lost none in 24. The third limit is milder than README.md says: a tab left open from before the book failed to save, said so, and left the marks alone. Only loading that version afresh lost a mark.
- A save that's cut short or cleared under open tabs, damage together with full storage, a frozen tab, and another tab's move while the question about starting over is up.
- Double presses on "To the dance", "Start over" and "Try 6 guests", which can each leave Hint under the finger. With gaps of up to 400 ms, none took a hint.
- A game by keyboard alone, held keys, an input method, Escape in each dialog and outside the controls, and quick presses of Music.
- A phone on its side, a window of 320 by 256, large text, reduced motion and forced colors.
- The runs of letters that two guests share and the game refuses, searched for real words. I found no everyday one.

### Bugs

**1. In a light high-contrast theme, a guest's name disappears when they're picked.**

- Input: turn on forced colors with a light scheme, as Windows' white contrast theme does. In Chromium's DevTools, emulate `forced-colors: active` and `prefers-color-scheme: light`. Open rehearsal-1, and pick PLANET and PAINTER.
- Right: their names can still be read on their chairs, as everyone else's can. The names are the puzzle, and this theme is for people who need the contrast.
- Seen: both names turn cream on a cream card, and can't be read. The tiles above the field still show them, so the game can be played. A dark contrast theme is fine.

### For the owner to decide

1. **Should the notice of a failed save come back once it's been dismissed?** On tea-37, fill the storage, pair a couple, dismiss the notice, and finish. Nothing more is said, and the ending reads "In the guest book: finished with no hints ★". If another tab saves first, this goes on after there's room again: I finished tea-37 and tea-38 with no further notice, and neither finish was saved. The accepted limit rests on that notice.
2. **Should an open tab keep its progress when the save is cut short and a newer tab moves first?** Finish tea-37, and cut the last nine characters off the save. That tab keeps its night, as README.md says, and its own next move would mend the save. But open a second tab and press "Next night", and the first tab's floor and card empty, and its warning goes. The star is then only in the text that's set aside.
3. **Should the game fit a phone on its side, and large text?** At 844 by 390, rehearsal-1 opens with no guest or field in view, and the last pairing scrolls to the ballroom and leaves the ending off the screen. At 375 by 667 with the browser's text at 24 pixels, the page is 392 wide, and "Guest book" runs off its edge.
4. **Should a few more real words be known?** README.md says that some may be missing. PANTO is refused for PANTOMIME and PLANTATION on tea-82, CATION for CARNATION and CORONATION on ball-89, and ARIL for MARIGOLD and MADRIGAL on supper-23. None of them gives any night a second pairing, though I didn't check whether adding them would change who's invited. ENDER, like RASE, has to stay out, since it would give tea-71 a second pairing.
5. **Should a night with only hints offer starting over?** On a fresh tea-37, press Hint twice and reload. "COMPANION is waiting for SUBMARINE." stays up, and "Start this night over" isn't offered until a couple is on the card.
