.lineup { max-height: 40vh; padding-inline-start: 2.75rem; overflow: auto; overflow-wrap: anywhere }
.title { margin-inline-end: 0.5rem; font-weight: 600 }
