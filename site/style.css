@import "stet/look";

@palette { color: #1f6f6b; gray: warm }

:root {
  --ink: #2a2438;
  --paper: #fffaf0;
  --page: #f8eedb;
  --gold: #ffc83d;
  --faint: #655c70;
  --outline: 2px solid var(--ink);
  --font-sans: "Trebuchet MS", system-ui, sans-serif;
  --font-heading: Rockwell, "Roboto Slab", Georgia, serif;
}

.game {
  display: grid;
  grid-template: "stage header" auto "stage side" minmax(0, 1fr) / minmax(0, 1fr) 23rem;
  height: 100dvh;
  background: var(--page);
  color: var(--ink);
}

.game > header {
  grid-area: header;
  display: flex;
  align-items: center;
  padding: 0.7rem 0.6rem 0.7rem 1.1rem;
  border-bottom: var(--outline);
}

/* The buttons beside this are wider on a touch screen, and it wraps to make room for them. */
h1 { margin: 0 auto 0 0; font-size: 1.35rem; font-weight: 700 }

.stage { grid-area: stage; position: relative; border-right: var(--outline); outline: 0 }

.picture, #tower { display: block; width: 100%; height: 100% }
#tower.choosing { cursor: pointer }

aside {
  grid-area: side;
  display: flex;
  flex-direction: column;
  gap: 1.4rem;
  padding: 1.1rem;
  overflow-y: auto;
}

aside section { display: grid; gap: 0.6rem }
.game :is(h2, h3, p) { margin: 0 }
.game h2 { font-size: 1.5rem; font-weight: 700 }

/* Buttons */

.choices { display: grid; grid-auto-flow: column; grid-auto-columns: 1fr; gap: 0.5rem }

/* Go home has the longest words. */
.controls { display: grid; grid-template-columns: repeat(4, 1fr) 1.35fr; gap: 0.3rem }

.controls button, .choices button, button.inked {
  display: grid;
  gap: 0;
  place-items: center;
  align-content: center;
  height: auto;
  padding: 0.45rem 0.3rem;
  border: var(--outline);
  border-radius: 0.5rem;
  background: var(--paper);
  box-shadow: 0 3px 0 var(--ink);
  color: var(--ink);
  font-size: 1rem;
  font-weight: 700;

  span { display: flex; align-items: center; gap: 0.3rem }
  small { color: inherit; font-size: 0.75rem; font-weight: 400 }
  &.next { background: var(--gold) }
  &:hover:enabled { filter: brightness(1.06) }
  &:active:enabled { translate: 0 2px; box-shadow: 0 1px 0 var(--ink) }
  &:disabled { background: #d9d2c6; box-shadow: none; color: #7d7586; opacity: 1 }
}

.choices span { font-size: 1.4rem }
.controls button { padding-inline: 0.1rem; white-space: normal }

/* On a narrow stage, five buttons have no room for their icons. */
@media (width < 75rem) { .controls svg { display: none } }

/* A descent has four layouts. The first is here, and the others are at the end of this file.

   Overlaid   On a large screen, the clock, the strip, the line and the buttons lie over the canvas.
   Stacked    On a smaller one they're above and below it, and the page scrolls to the notebook.
   Tall       As Stacked, but the notebook has room to scroll by itself.
   Sideways   The strip is on the left of the canvas, and the notebook on its right. */

/* Overlaid */

/* The strip has this share of the canvas's width. views/painting.stet reads it, and keeps the
   washer's window clear of that part. */
.stage { --strip-share: 0.25 }

.clock, .dock, .strip {
  position: absolute;
  border: var(--outline);
  border-radius: 0.7rem;
  background: var(--paper);
  box-shadow: 0 4px 0 #2a243855;
}

.clock {
  top: 1rem;
  right: 1rem;
  display: grid;
  gap: 0.25rem;
  min-width: 15rem;
  padding: 0.45rem 0.8rem;
  font-size: 0.8rem;
  font-variant-numeric: tabular-nums;

  h2 { white-space: nowrap }
  progress { width: 100% }
  &.late p { color: #b3261e }
}

.dock {
  inset: auto 1rem 1rem calc(100% * var(--strip-share) + 1rem);
  display: grid;
  gap: 0.6rem;
  max-width: 42rem;
  margin-inline: auto;
  padding: 0.7rem 0.8rem 0.85rem;
  background: var(--page);
}

.dock p { display: grid; place-items: center; min-height: 2.6em; font-size: 1rem; line-height: 1.3; text-align: center }

/* On a small stage, a long line would otherwise reach up to the window. */
@media (width < 80rem) and (height < 42rem) {
  .dock { bottom: 0.5rem }
  .dock p { font-size: 0.85rem }
}

.strip {
  top: 50%;
  left: 1rem;
  display: grid;
  gap: 0.7rem;
  width: min(100% * var(--strip-share) - 1rem, 42dvh);
  padding: 0.5rem 0.75rem 0.8rem;
  translate: 0 -50%;
  rotate: -1.2deg;

  h3 { font-size: 1.1rem; font-weight: 700; text-align: center }
  .vignette { animation: appear 0.5s }
}

.vignette, .unread { display: block; width: 100%; aspect-ratio: 8 / 5; border-radius: 2px; outline: var(--outline) }

.unread { display: grid; place-items: center; outline: 2px dashed #b5aba0; color: #9c9288; font-size: 1.5rem }

@keyframes appear { from { opacity: 0 } }

/* The notebook */

/* It reaches the edges of the aside, so that a click on its margin or its scroll bar is a click in it. */
aside .notebook {
  flex: 1;
  align-content: start;
  gap: 1.4rem;
  margin: -1.1rem;
  padding: 1.1rem;

  &:only-child { overflow-y: auto }
  &:focus-within { outline: 3px solid #1f6f6b; outline-offset: -5px; background: var(--paper) }
}

aside h3 { color: var(--faint); font-size: 0.8rem; font-weight: 700; letter-spacing: 0.08em; text-transform: uppercase }

.hint { color: var(--faint); font-size: 0.875rem }

.entries {
  display: grid;
  gap: 0.8rem;
  margin: 0;
  padding: 0;
  list-style: none;

  &:empty { display: none }
  > li { display: flex; align-items: center; gap: 0.7rem; line-height: 1.3 }
  .vignette { flex: none; width: 7rem }
  p { font-size: 0.85rem }
  mark { padding: 0 0.35rem; border-radius: 1rem; background: var(--gold); font-size: 0.75rem }
  q { flex: 1; color: #1f628f; font-weight: 700 }
  button.inked { flex: none; width: 4rem; font-size: 0.9rem }
  button.inked:enabled { background: #d6eefb }
}

.leads li { flex-wrap: wrap; row-gap: 0.4rem }
.leads li > div { flex: 1 }

/* It's tinted, so that its picture doesn't look like the start of another entry. */
.entries .hearsay {
  display: flex;
  flex: 100%;
  flex-wrap: wrap;
  align-items: center;
  gap: 0.4rem 0.7rem;
  padding: 0.4rem;
  border-radius: 0.4rem;
  background: #ece2fb;
  color: #5b3a9b;
  font-style: italic;

  .vignette { width: 6.6rem }
  p { flex: 1 6.5rem }
}

.tally { justify-self: start; padding: 0.1rem 0.7rem; border-radius: 1rem; background: var(--ink); color: var(--gold); font-weight: 700 }

/* Friday */

.friday .zoom { display: flex; flex-direction: row; align-items: center; gap: 0.6rem; white-space: nowrap }
.friday .entries { gap: 0.1rem }

button.story {
  display: flex;
  flex: 1;
  align-items: center;
  justify-content: start;
  gap: 0.8rem;
  padding: 0.4rem;
  border-radius: 0.4rem;
  text-align: left;

  .vignette { width: 5.6rem }
  small { display: block; color: #9c2f45; font-size: 0.85rem }
  &.mended small { color: #1f6f4b; font-weight: 700 }
  &:hover { background: #ffc83d55 }
}

.game dialog {
  border: var(--outline);
  background: var(--paper);
  color: var(--ink);

  > header { display: flex; align-items: center; justify-content: space-between; gap: 1rem }
}

.game .story-page { width: fit-content; max-width: calc(100vw - 1.5rem) }

/* The sentence wraps to the width of the strips, and doesn't set it. */
.game .epilogue { width: 0; min-width: 100%; margin: 0.6rem 0 1rem; font-size: 1.05rem; font-style: italic }

.chapters {
  display: flex;
  flex-wrap: wrap;
  justify-content: center;
  gap: 1.4rem;

  section { width: 15rem }
  .vignette { width: 100% }
  .hint { margin-top: -0.6rem }
  figure { position: relative; margin: 0 }
  figcaption { position: absolute; top: 0; margin: 0; padding: 0 0.4rem; background: var(--ink); color: var(--paper); font-size: 0.75rem }
}

.game .help {
  width: 40rem;
  max-width: calc(100vw - 1.5rem);

  ul { display: grid; gap: 0.6rem; margin: 1rem 0; padding: 0; list-style: none }
  .hint { margin-top: 0.8rem }
}

/* On a narrow screen the notebook is below the stage, and the page scrolls. */

@media (width < 60rem) {
  .game { display: block; height: auto; min-height: 100dvh }
  .game > header { padding-block: 0.2rem }
  .stage { height: 58svh; border-right: 0; border-bottom: var(--outline) }
  .chapters section { width: 8.5rem }
}

/* Stacked, which Tall and Sideways build on. The stage's height is fixed, so a long sentence takes
   its room from the canvas, and the buttons keep still. Its words shrink if it's very narrow. */

@media (width < 64rem) or (height < 35rem) {
  .stage { --strip-share: 0 }

  .descent .stage {
    /* The canvas and the panels keep their shapes, so their heights go by the screen's width. */
    --canvas-height: 60vw;
    --panel-height: 20vw;
    /* This is the clock, the strip's heading and padding, the line and the buttons. */
    --words-height: 13.5rem;
    --wanted-height: calc(var(--canvas-height) + var(--panel-height) + var(--words-height));
    /* Some of the screen is left for the notebook, unless that would squeeze the stage. */
    --fair-height: max(72svh, 30rem);
    /* This is a button, the header's padding and its border. */
    --header-height: calc(var(--control-height) + 0.4rem + 2px);

    container-type: inline-size;
    display: grid;
    grid-template: "clock" "picture" minmax(0, 1fr) "strip" "line" "controls" / minmax(0, 1fr);
    height: min(var(--wanted-height), var(--fair-height), 100svh - var(--header-height));
  }

  .picture { grid-area: picture }

  .clock, .strip {
    position: static;
    width: auto;
    border: 0;
    border-radius: 0;
    box-shadow: none;
  }

  .clock {
    grid-area: clock;
    grid-template-columns: auto 1fr;
    align-items: baseline;
    font-size: 0.75rem;

    h2 { font-size: 1rem }
    p { line-height: 1.1; text-align: right }
    progress { grid-area: 2 / span 2 }
  }

  .strip {
    /* On a short screen, the panels give way to the canvas. They're at their smallest if it's 31rem
       high, and grow with it to their largest at 34rem. */
    --widest-panel: clamp(7rem, 7rem + (100svh - 31rem), 10rem);

    grid-area: strip;
    grid-template-columns: repeat(3, minmax(0, var(--widest-panel)));
    place-content: center;
    gap: 0.3rem 0.6rem;
    padding-top: 0.3rem;
    border-top: var(--outline);
    translate: none;
    rotate: none;

    h3 { grid-column: 1 / -1; font-size: 0.9rem }
  }

  .dock { display: contents }
  .dock p { grid-area: line; min-height: 4.4em; padding: 0.2rem 0.8rem; font-size: min(0.9rem, 4.2cqi) }
  .controls { grid-area: controls; padding: 0 0.4rem 0.85rem }
  .controls button { font-size: min(0.85rem, 4cqi); white-space: nowrap }
  .controls button small { font-size: min(0.75rem, 3.5cqi) }
}

/* Tall */

@media (width < 64rem) and (height >= 44rem) {
  .game.descent {
    display: grid;
    grid-template: "header" "stage" "side" minmax(0, 1fr) / minmax(0, 1fr);
    height: 100dvh;
  }
}

/* Sideways, for a phone or a tablet on its side, for a wide screen that's too short for Overlaid,
   and for a narrower one that's too short for Stacked. */

@media (35rem <= width < 64rem) and (orientation: landscape),
       (width >= 64rem) and (height < 35rem),
       (width >= 33rem) and (height < 30rem) {
  .game.descent {
    display: grid;
    grid-template: "stage header" "stage side" minmax(0, 1fr) / minmax(0, 1fr) clamp(14rem, 32vw, 23rem);
    height: 100dvh;
  }

  .descent .stage {
    /* Three panels have to fit in the screen's height, less 9.25rem for the clock, the buttons, the
       heading and the gaps. At 8 by 5, each is 0.53 of that wide, and the strip adds 1.2rem of
       padding. So this is 0.53 * (100dvh - 9.25rem) + 1.2rem, rounded. */
    --widest-strip: calc(53dvh - 3.7rem);

    grid-template:
      "clock clock"
      "strip picture" minmax(0, 1fr)
      "strip line"
      "controls controls"
      / min(32%, var(--widest-strip)) minmax(0, 1fr);
    height: auto;
    border-right: var(--outline);
    border-bottom: 0;
  }

  .clock { padding-block: 0.25rem 0.35rem }

  .strip {
    grid-template-columns: minmax(0, 1fr);
    gap: 0.4rem;
    padding: 0 0.6rem 0.3rem;
    border-top: 0;

    h3 { margin-inline: -0.5rem; font-size: min(0.8rem, 3.6cqi); white-space: nowrap }
  }

  .dock p { padding-inline: 0.4rem; font-size: min(0.85rem, 4cqi) }
  .controls { padding: 0.3rem 0.5rem 0.5rem }
  .controls button { padding-block: 0.15rem }
}

/* Sideways on a narrow screen, where the title and the notebook have a thin column. */

@media (35rem <= width < 60rem) and (orientation: landscape),
       (33rem <= width < 60rem) and (height < 30rem) {
  .descent > header { padding-inline: 0.6rem 0 }
  .descent h1 { font-size: 0.95rem }
  .descent .entries > li { flex-wrap: wrap; row-gap: 0.3rem }
  .descent .leads li > div { flex: 1 6.5rem }
  .descent .news q { flex-basis: 100%; order: -1 }
}
