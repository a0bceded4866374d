.guide {
  position: absolute;
  left: 1.25rem;
  bottom: 1rem;
  display: flex;
  flex-direction: column;
  max-width: 22em;
  font-size: clamp(10px, min(1.65vh, 1.05vw), 16px);
  text-shadow: var(--halo);
  pointer-events: none;
}

ul { margin: 0; padding: 0; list-style: none; }
li { display: flex; align-items: center; gap: 0.55em; margin: 0.2em 0; transition: color 0.6s; }
li :global(svg) { width: 1.05em; height: 1.05em; color: var(--gold); }
li.done { color: var(--faded); }
p { margin: 0.4em 0 0; }
.record { color: var(--faded); }
.record b { color: var(--gold); }
.backlog { order: -1; margin: 0 0 0.5em; color: #ff9d8f; font-weight: 600; }

/* A tall window has room for one suggestion at a time, under the title. */
@media (max-aspect-ratio: 85/100) {
  .guide { top: 2.9rem; bottom: auto; left: 0.8rem; max-width: none; font-size: clamp(12px, 1.4vh, 16px); }
  li.done, li:not(.done) ~ li, .record { display: none; }
  .backlog { order: 1; margin: 0; }
}
