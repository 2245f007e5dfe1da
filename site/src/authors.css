.author-name, .address { display: inline-block; max-width: 100%; overflow-wrap: anywhere }
.address { padding: 0 0.4em; border: 1px solid var(--ruling); border-radius: var(--radius); background: var(--margin); font-size: 0.85em }
