@import "stet/look";

@palette { color: #f0b84e; gray: warm }

:root {
  --night: #21132b;
  --cream: #fbf0dc;
  --gold: #f5c662;
  --rose: #f59aa6;
  --haze: #c5b0cc;
  --gold-line: #f5c66238;

  /* The desk's color, which Undo and the rules share, and the outline of a button on it. */
  --desk: #2f1b3b;
  --desk-line: #ffffff38;

  /* What's written on the dance card, the explanation and the guest book. */
  --ink: #8e2f48;
  --ink-line: color-mix(in srgb, var(--ink) 40%, transparent);
  --paper-text: #33202c;
  --paper-muted: #6b5a61;

  --serif: "Iowan Old Style", "Palatino Linotype", Palatino, Georgia, "Liberation Serif", serif;
  --font-heading: var(--serif);
  --radius: 10px;
  --wall-width: clamp(255px, 23vw, 290px);

  /* Undo's button, from which its place and the corner that the desk leaves for it both follow. */
  --undo-width: 46px;
  --undo-height: 40px;

  /* The warning of a failed save takes the top of the window, and the page has the rest. */
  --warning-height: 0px;
  --window-height: calc(100dvh - var(--warning-height));
  scroll-padding-top: var(--warning-height);
}

:root:has(.unsaved-strip) { --warning-height: 1.75rem }

body {
  min-height: 100dvh;
  background: radial-gradient(ellipse 70% 520px at 50% 280px, #46244c, transparent) var(--night);
  color: var(--cream);
}

h2 { font-family: var(--serif); letter-spacing: 0 }

.reunion { display: grid; grid-template-columns: minmax(0, 1fr); gap: 12px; max-width: 1320px; margin: 0 auto; padding: 14px 20px 48px; background: none }

.masthead { display: flex; flex-wrap: wrap; align-items: center; justify-content: space-between; gap: 8px 20px }
.masthead h1 { margin: 0; color: var(--gold); font-size: clamp(1.15rem, 5.2vw, 1.8rem); letter-spacing: 0 }
.masthead h1 em { color: var(--cream); font-weight: 400 }

/* A smaller title keeps the masthead to one line. */
@media (min-width: 1000px) and (max-width: 1199px) { .masthead h1 { font-size: 1.2rem } }

.hall {
  display: grid;
  grid-template:
    "left ballroom right" auto
    "left desk right" 1fr / var(--wall-width) minmax(0, 1fr) var(--wall-width);
  gap: 12px 18px;
}

.left-wall { grid-area: left }
.right-wall { grid-area: right }

/* It lies over the ballroom's wall, so that no control moves when it goes. */
.damage { grid-area: ballroom; place-self: start center; margin: 8px; border: 1px solid var(--gold) }

/* The panel under the ballroom, which holds the form and then the finale. */
.desk {
  grid-area: desk;
  display: grid;
  align-content: center;
  gap: 10px;
  max-width: none;
  padding: 14px 16px 12px;
  border: 1px solid var(--gold-line);
  border-radius: 16px;
  background: var(--desk);
}

.desk button:not(.primary) { border: 1px solid var(--desk-line); background: none }
.desk button:not(.primary, :disabled):hover { background: #ffffff14 }

/* The desk leaves a corner free for Undo, 4px larger than the button. The button is set in from the
   desk's edges, and the desk's own padding and the margin under the ending's buttons allow for that. */
.can-undo .remarks { padding-inline: calc(var(--undo-width) + 4px) }
.can-undo .finale { padding-bottom: calc(var(--undo-height) + 4px) }

.papers { display: flex; flex-wrap: wrap; align-items: start; justify-content: center; gap: 18px; margin-top: 18px }

.paper {
  flex: 1 1 440px;
  max-width: 664px;
  min-width: 0;
  padding: 18px 22px;
  border-radius: 6px;
  outline: 1px solid var(--ink-line);
  outline-offset: -7px;
  background: var(--cream);
  color: var(--paper-text);
}

.paper h2 { margin: 0 0 8px; color: var(--ink); font-size: 1.35rem; font-style: italic; text-align: center }
.paper > p { max-width: none; margin: 0 0 6px; text-align: center }

@media (max-width: 999px) {
  .reunion { max-width: 680px; padding: 10px 8px 32px }
  .masthead { gap: 2px 0 }
  .masthead .row { gap: 0 }
  .desk { gap: 6px; padding: 8px 8px 6px }
  .can-undo .remarks { padding-inline-end: 0 }

  .hall {
    --portrait-width: clamp(26px, 8vw, 44px);
    grid-template: "ballroom ballroom" "left right" "desk desk" / minmax(0, 1fr) minmax(0, 1fr);
    gap: 8px 6px;
  }
}

/* What the masthead and the form take of a phone's height. A finger gets taller controls. */
.hall { --frame-height: 330px }

@media (max-width: 479px) and (pointer: coarse) {
  .reunion { padding-top: 0 }
  .hall { --frame-height: 356px }
}

@media (max-width: 479px) and (max-height: 849px) { .hall.crowded { --portrait-width: 19px } }

/* The form stays in reach while the player scrolls through the guests. */
@media (max-width: 999px) and (min-height: 560px) {
  .desk { position: sticky; bottom: 0; box-shadow: 0 -6px 18px #0007 }
}
