/* All of it is sized in ems, which grow with the window so that it can be read across a room. */
dialog.logbook {
  --side: 1em;
  inset: 0;
  display: grid;
  grid-template: "head" auto "lines" minmax(0, 1fr) "legend" auto "entry" auto / minmax(0, 1fr);
  gap: 0;
  width: 100%;
  max-width: none;
  height: 100%;
  max-height: none;
  margin: 0;
  padding: 0;
  overflow: hidden;
  border: 0;
  border-radius: 0;
  background: radial-gradient(90% 75% at 100% 0, #43254f, transparent), radial-gradient(70% 70% at 0 55%, #0d3050, transparent), #0b1430;
  font-size: max(12px, min(2.5vh, 1.75vw));
  line-height: 1.3;
  animation: none;
  transition: none;
}

dialog.logbook > header, dialog.logbook > :global(div) { margin: 0; }
header { grid-area: head; display: flex; align-items: center; gap: 0.8em; min-height: 48px; padding: 0.3em 0.4em 0.3em var(--side); }
header h2 { flex: 1; margin: 0; font-size: 1.7em; font-weight: 400; line-height: 1.2; color: var(--paper); }
.span { flex: 100; margin: 0.3em 0 0; color: var(--faded); font-size: 0.85em; white-space: nowrap; }
header label { flex: none; display: flex; align-items: center; gap: 0.5em; min-height: 44px; font-size: 1.1em; font-weight: 600; cursor: pointer; }
header input { zoom: 1.15; margin: 0; }
header button { flex: none; width: max(44px, 2.4em); height: max(44px, 2.4em); color: var(--paper); font-size: 1em; }
header button :global(svg) { width: max(20px, 1.3em); height: max(20px, 1.3em); }

.legend { grid-area: legend; display: flex; flex-wrap: wrap; justify-content: space-between; gap: 0.4em 1.5em; padding: 0.35em var(--side) 0.5em; font-size: 0.92em; }
.against { display: flex; align-items: center; gap: 0.6em; white-space: nowrap; }

@media (orientation: portrait), (max-width: 640px) {
  dialog.logbook { --side: 0.7em; font-size: max(12px, min(2.1vh, 3.8vw)); }
  .span { display: none; }
}

@media (max-height: 450px) and (min-width: 641px) {
  dialog.logbook { --side: 0.7em; font-size: max(12px, min(3.5vh, 1.85vw)); grid-template: "lines head" auto "lines entry" minmax(0, 1fr) "legend entry" auto / minmax(0, 1fr) 23.5em; }
  .span { display: none; }
}
