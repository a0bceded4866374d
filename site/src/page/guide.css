/* rooms.stet keeps room for it by the sizes here, and type_size.stet sets its type. */
.guide {
  position: absolute;
  left: 20px;
  bottom: 16px;
  display: flex;
  flex-direction: column;
  max-width: 22em;
  text-shadow: var(--halo);
  pointer-events: none;
}

ul { margin: 0; padding: 0; list-style: none; }
li { display: flex; align-items: center; gap: 0.55em; margin: 0.2em 0; transition: color 0.6s; }
li :global(svg) { flex: none; width: 1.05em; height: 1.05em; color: var(--gold); }
li.done { color: var(--faded); }
p { margin: 0.4em 0 0; }
.guide :global(.message) { margin: 0 0 0 -0.4em; padding: 0 0.4em; }
.record { color: var(--faded); }
.record b { color: var(--gold); }
.backlog { order: -1; margin: 0 0 0.5em; color: #ff9d8f; font-weight: 600; }

.guide.brief { max-width: 14em; }
.brief li.done, .brief li:not(.done) ~ li { display: none; }

/* In a tall window it's under the title. */
.guide.upright { inset: 57px 13px auto; max-width: none; line-height: 1.2; }
.upright li, .upright .backlog { margin: 0; }
.upright :global(.message) { align-self: start; }
.upright .backlog { order: 1; }
.upright .record { display: none; }
