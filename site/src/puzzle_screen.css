.reply { background: var(--margin); overflow-wrap: anywhere }
.reply blockquote { padding: 0; border: 0; color: inherit; white-space: pre-line }
.signature { display: flex; align-items: center; justify-content: space-between; gap: 1rem }

/* The editor's round stamp. */
.seal {
  display: grid;
  flex: none;
  place-items: center;
  width: 3rem;
  height: 3rem;
  border: 4px double;
  border-radius: 50%;
  color: var(--vermilion);
  font-size: 1.4rem;
  rotate: -10deg;
}
