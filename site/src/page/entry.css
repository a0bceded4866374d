/* It keeps room for the most that it can say, so the lines stay still as cards are chosen. */
article.entry {
  --ink: #1d2440;
  grid-area: entry;
  display: grid;
  grid-template-columns: minmax(21em, max-content) minmax(0, 1fr);
  align-items: center;
  gap: 0.4em 1.4em;
  min-height: 8.5em;
  margin: 0 var(--side) var(--side);
  padding: 0.45em 1em;
  border: 0.4em solid transparent;
  border-radius: 0.35em;
  background: var(--airmail);
  box-shadow: 0 0.4em 1.4em rgb(0 0 0 / 0.5);
  color: var(--ink);
}

.subject { display: grid; gap: 0.25em; }
.entry h3 { margin: 0; font: 600 1.5em/1.15 var(--font-heading); letter-spacing: 0; color: inherit; }
q { margin-bottom: 0.3em; font: italic 1.1em/1.2 var(--font-heading); }

.fates { align-self: stretch; display: grid; align-content: center; margin: 0; padding: 0 0 0 1.4em; border-left: 1px solid rgb(29 36 64 / 0.3); list-style: none; font-weight: 600; }
.fates li { display: flex; gap: 0.45em; margin: 0; }
.seal { display: block; width: 0.75em; height: 0.75em; margin-top: 0.27em; border-radius: 50%; background: currentColor; box-shadow: 0 0 0 1px var(--ink); }

@media (orientation: portrait), (max-width: 640px), (max-height: 450px) {
  article.entry { grid-template: auto 1fr / minmax(0, 1fr); align-items: start; min-height: 14em; padding: 0.45em 0.6em; }
  .entry h3 { font-size: 1.25em; }
  q { display: none; }
  .fates { align-content: start; padding: 0.4em 0 0; border: 0; border-top: 1px solid rgb(29 36 64 / 0.3); }
}

@media (max-height: 450px) and (min-width: 641px) {
  .fates { gap: 0.35em; }
}
