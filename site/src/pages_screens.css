/* A sheet is A4. Its sizes are in --mm, which is less than a millimeter on a narrow screen. */
.controls, .printout { width: 100%; max-width: 210mm; margin-inline: auto }

.sheet {
  display: flex;
  flex-direction: column;
  height: calc(297 * var(--mm));
  padding: calc(14 * var(--mm)) calc(12 * var(--mm));
  background: #fff;
  color: #000;
  font-size: calc(3.3 * var(--mm));
  line-height: 1.2;
}

.masthead { display: flex; align-items: center; justify-content: space-between; margin-inline: calc(4 * var(--mm)); padding-bottom: 0.5em; border-bottom: calc(1.1 * var(--mm)) double }
.masthead h1 { margin: 0; color: inherit; font-size: 2.3em; line-height: 1.1 }
.part, .not-final { letter-spacing: 0.2em; text-transform: uppercase }
.part { font-family: var(--font-heading); font-size: 1.3em }
.not-final { padding: 0.3em 0.8em; border: calc(0.5 * var(--mm)) solid }
.folio { max-width: none; margin: 0; font-family: var(--font-heading); text-align: center }

.figures { display: flex; flex: 1 1 0; flex-wrap: wrap; align-content: start; min-height: 0 }
figure { display: flex; flex-direction: column; gap: 1em; margin: 0; padding: calc(4 * var(--mm)) calc(4 * var(--mm)) calc(2 * var(--mm)) }
.in-quarter { width: 50%; height: 50% }
.in-half { width: 100%; height: 50% }
.in-whole { width: 100%; height: 100% }
.in-twelfth { width: 33.3%; height: 25%; gap: 0.6em; padding-block: calc(3 * var(--mm)) calc(1 * var(--mm)); font-size: 0.8em }

figcaption { display: flex; align-items: center; gap: 0.7em; margin: 0; padding-bottom: 0.3em; border-bottom: calc(0.2 * var(--mm)) solid; color: inherit; font-size: inherit }
.numeral { font-family: var(--font-heading); font-size: 2.2em; line-height: 1 }
.credit { flex: 1; min-width: 0; overflow-wrap: anywhere }
.title { display: block; font-size: 1.15em; font-weight: 700 }
/* In full-size type, the longest names would leave too little room for an answer. */
.long-name { display: block; font-size: 0.8em }
.facts { white-space: nowrap }
.facts :global(.stars) { margin-inline-start: 0.3em; font-size: 1.25em }

@media screen {
  .printout { display: grid; gap: 1.5rem; container-type: inline-size }
  .sheet { --mm: calc(100cqw / 210); box-shadow: 0 1px 6px #0003 }
}

/* With no margin, a browser doesn't print its own date and address. */
@page magazine { size: A4; margin: 0 }

@media print {
  .controls { display: none }
  .sheet { --mm: 1mm; page: magazine; width: 210mm; height: 283mm; padding-bottom: 0; break-inside: avoid }
  .sheet + .sheet { break-before: page }
}
