@import "stet/look";

/* Indigo ink on warm paper, with a proofreader's vermilion for what needs attention. */
@palette { color: #2b4587; gray: warm }

:root {
  --font-heading: "Iowan Old Style", Georgia, "Hiragino Mincho ProN", "Yu Mincho", serif;
  --radius: 6px;
  --ink: light-dark(#1d2a4d, #dfe5f7);
  --paper: light-dark(#fff, #1b1c22);
  --margin: light-dark(#f5f0e6, #272730);
  --ruling: light-dark(#cfc9bd, #45454f);
  --heavy-ruling: light-dark(#7d8091, #8b8d9b);
  --vermilion: light-dark(#cf3f22, #ff8367);
  --gold: light-dark(#b87a0a, #edb94d);
  --tint: 18%;
}

.logo { width: 1.25em; height: 1.25em; fill: var(--ink) }
.logo rect { fill: var(--vermilion) }
.brand { font-family: var(--font-heading); font-size: 1.15rem }
.account { color: inherit; text-decoration: none }
h1, hgroup p { overflow-wrap: anywhere }
@media print { .shell > header { display: none } }

/* A long name is cut short, so that the links and "Sign out" keep their room. */
.shell > header > .row:has(.account) { flex: 1 1 0; justify-content: end; min-width: 9rem }
.account { flex-wrap: nowrap; min-width: 0 }
.account .wide-only { overflow: hidden; text-overflow: ellipsis; white-space: nowrap }

.doorway { max-width: 28rem; padding-top: 10vh }
.doorway .brand { display: flex; align-items: center; justify-content: center; gap: 0.5em; color: inherit; font-size: 2rem; text-decoration: none }
.doorway h1 { font-size: 1.4rem }
.tagline { text-align: center; text-wrap: balance }
.full-width { max-width: none }

/* An issue's number, with its button beside it. */
.number-form { display: grid; grid-template-columns: 10rem max-content; gap: 0.5rem }
.number-form label { display: flex; align-items: center; gap: 0.5rem; white-space: nowrap }
.number-form input { min-width: 0 }
.number-form > :not(div:has(input), button) { grid-column: 1 / -1 }

.sign-in { width: 100%; max-width: 24rem; margin-inline: auto }
.signed-out { visibility: hidden }
.sign-in-again { width: 26rem; border: 0; background: none; box-shadow: none }
.sign-in-again[open] { display: grid; gap: 1rem }
.sign-in-again > .row { order: -1 }
.sign-in-again::backdrop { background: var(--background) }
fieldset[name=code] { display: contents }

/* A grid with a panel beside it, or under it on a phone. */
.workbench { display: grid; grid-template-columns: minmax(0, 1fr) 22rem; align-items: start; gap: 1.5rem }
.workbench h2 { font-size: 1.1rem }
@media (width < 56rem) { .workbench { grid-template-columns: minmax(0, 1fr) } }

/* Squares, wherever they're drawn. As in print, every fifth line is heavier. */
.squares { width: fit-content; outline: 2px solid var(--ink); outline-offset: -1px }
.squares-row { display: flex }

.square {
  all: unset;
  box-sizing: border-box;
  display: grid;
  place-items: center;
  width: var(--square);
  height: var(--square);
  border: solid var(--ruling);
  border-width: 0 1px 1px 0;
  background: var(--paper);
  color: var(--heavy-ruling);
  font-size: calc(var(--square) * 0.55);
  line-height: 1;
}

.square:nth-child(5n) { border-right-color: var(--heavy-ruling) }
.squares-row:nth-child(5n) .square { border-bottom-color: var(--heavy-ruling) }
.square.in-line, .square.unsettled { background: color-mix(in srgb, var(--vermilion) var(--tint), var(--paper)) }
.square.is-filled { background: var(--ink) }
.square.is-blank::after { content: "×" }
.square.fresh { color: var(--vermilion); font-weight: 700 }
.square.is-filled.fresh { background: var(--vermilion) }
.square:is(.intended, .is-filled.unsettled)::after { content: ""; width: 36%; height: 36%; border-radius: 50%; background: var(--vermilion) }

/* A high-contrast theme would paint out the squares' backgrounds, so they take its colors themselves.
   Pure red stands out from both black and white, and a frame of it shows where a tint wouldn't. */
@media screen and (forced-colors: active) {
  :root {
    --ink: CanvasText;
    --paper: Canvas;
    --ruling: color-mix(in srgb, CanvasText 50%, Canvas);
    --heavy-ruling: CanvasText;
    --vermilion: red;
    --tint: 12%;
  }

  .square { forced-color-adjust: none }
  .square.in-line, .square.unsettled { box-shadow: inset 0 0 0 2px var(--vermilion) }
}

/* The magazine's pages set their own margins. */
@media print {
  :is(body, .shell, .shell > main):has(.printout) { display: block; max-width: none; min-height: 0; margin: 0; padding: 0 }
}
