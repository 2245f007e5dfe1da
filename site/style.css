@import "stet/look";

/* Indigo ink on warm paper, with a proofreader's vermilion for what needs attention. */
@palette { color: #2b4587; gray: warm }

:root {
  --font-heading: "Iowan Old Style", Georgia, "Hiragino Mincho ProN", "Yu Mincho", serif;
  --radius: 6px;
  --ink: light-dark(#1d2a4d, #dfe5f7);
  --paper: light-dark(#fff, #1b1c22);
  --margin: light-dark(#f5f0e6, #272730);
  --ruling: light-dark(#cfc9bd, #45454f);
  --heavy-ruling: light-dark(#7d8091, #8b8d9b);
  --vermilion: light-dark(#cf3f22, #ff8367);
  --gold: light-dark(#b87a0a, #edb94d);
}

.logo { width: 1.25em; height: 1.25em; fill: var(--ink) }
.logo rect { fill: var(--vermilion) }
.brand { font-family: var(--font-heading); font-size: 1.15rem }
.account { color: inherit; text-decoration: none }
h1 { overflow-wrap: anywhere }

.lobby { max-width: 28rem; padding-top: 10vh }
.lobby .brand { display: flex; align-items: center; justify-content: center; gap: 0.5em; color: inherit; font-size: 2rem; text-decoration: none }
.tagline { text-align: center; text-wrap: balance }
.short-form { max-width: 30rem }

.sign-in { width: 100%; max-width: 24rem; margin-inline: auto }
.signed-out { visibility: hidden }
.sign-in-again { width: 26rem; border: 0; background: none; box-shadow: none }
.sign-in-again[open] { display: grid; gap: 1rem }
.sign-in-again > .row { order: -1 }
.sign-in-again::backdrop { background: var(--background) }
fieldset[name=code] { display: contents }
