.author-name, .address { display: inline-block; max-width: 100%; overflow-wrap: anywhere }
/* Piled-up accents can't wrap, and would spill over an address or off the screen. */
.author-name { overflow: clip }
.address { padding: 0 0.4em; border: 1px solid var(--ruling); border-radius: var(--radius); background: var(--margin); font-size: 0.85em }
