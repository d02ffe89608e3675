# Reviews

## 2027-01-09, after Undo (71de1ed)

Two small bugs, both in a tab whose save has failed while a second tab is open. Neither loses saved progress, and I found none in ordinary play.

### What I tried

All of it was on the built page in Chromium, with no real phone or screen reader.

- 1,560 random steps in two tabs, 166 of them undos, against a model of my own. The floor, the card, the hints, the book's counts and whether Undo was offered always agreed.
- What lies under a button once it's been pressed, in twelve sizes of window, and double presses by mouse, finger and key. A second tap that landed on Hint was dropped. Undo stayed in view at every scroll position, in five sizes.
- Fourteen kinds of damage to a save, full and blocked storage, Back, odd links, and accents, emoji and spaces in the field.
- A save from before the book with all 400 nights finished. Opening the book and Undo each took about 50 ms.
- A count of my own found one pairing in each of the 400 nights. No obscenity is among the words that a hint or an explanation can show.

I didn't try again the three limits on saves that the owner has accepted.

### Bugs

**1. A tab whose save has failed still offers Undo after another tab has changed the night by its own Undo.**

- Input: open tea-37 in two tabs. In the first, pair COMPANION and SUBMARINE with MAIN. Fill the browser's storage. In the second, pair TRAMPOLINE and GRAMOPHONE with RAMP, which can't be saved. Press Undo in the first, and then in the second.
- Right: the second has nothing to take back, or says that nothing was taken back. The ticket and README.md both say so "once another tab has changed this night".
- Seen: the second keeps its button. Pressing it takes both MAIN and RAMP off its floor and card, and the page gives only its usual prompt.

**2. Undo doesn't say what it took back, if the move wasn't saved and another tab has since played another night.**

- Input: open tea-37 in one tab, and rehearsal-1 in a second. In the first, pair COMPANION and SUBMARINE with MAIN, fill the storage, and pair TRAMPOLINE and GRAMOPHONE with RAMP. Free the storage. In the second, pair PLANET and PAINTER with PANT. Press Undo in the first.
- Right: "Took back pairing TRAMPOLINE and GRAMOPHONE with RAMP." The ticket says that the page says what was taken back, and that play on other nights doesn't matter.
- Seen: RAMP is taken back, but the page says "Pick two guests who hide the same short word. Leave nobody sitting."

### For the owner to decide

1. **Should Undo give back the star that a mistaken Hint cost?** On a fresh rehearsal-1, press Hint and Undo twice over, and finish. The ending says "no false leads and no hints", and under it "finished with 2 hints", which stands for good. README.md gives this as a rule, but the ticket asks for the night "as if I'd never made it", because of a thumb that hits the wrong button. Likewise, a night stays starred when its last pairing is undone.
2. **Should a double press of "Sit down" count once?** On tea-37, pair COMPANION and SUBMARINE with MAIN, and press "Sit down" twice, 150 ms apart. The second press is "Dance again", so they're still dancing. Undo then sits them down, and the move before is out of reach.
3. **May Undo lie over a guest in a short window?** At 375 by 553, on ball-13, pair NEWSPAPER and ENTERTAINER with NEAR. Undo covers MEMORABLE's portrait and first letters, and a tap there takes NEAR off the card, with no redo. At 375 by 667, the notice of a failed save covers Undo until it's dismissed.
4. **Should a night's card be guarded against damage, as its result is?** Change a couple's `"is_dancing"` to false in the save, or empty `"hinted"`, and the night opens that way with no warning. A save of `{}` opens as no progress, also with no warning. Change MAIN to MAIX and there is a warning, but the next save drops the match and keeps no copy, as README.md says.
