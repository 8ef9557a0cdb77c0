main {
  position: relative;
  isolation: isolate;
  display: grid;
  grid-template: 1fr auto / minmax(0, 1fr);
  min-height: 100dvh;
  overflow: clip;
  outline: none;
  background: var(--paper);
  color: var(--ink);
}

.scene {
  --hand: max(230px, var(--knot) * 11.8);
  display: grid;
  grid-template:
    "title host host" minmax(calc(var(--knot) * 5.4), 1fr)
    "yours threads his" minmax(calc(var(--knot) * 21.6), auto)
    / var(--hand) minmax(0, 1fr) var(--hand);
  column-gap: calc(var(--knot) * .6);
  width: min(100%, var(--knot) * 60);
  margin-inline: auto;
  padding-inline: calc(var(--knot) * .7);
}

h1 { grid-area: title; align-self: start; margin: calc(var(--knot) * .7) 0 0; rotate: -2deg; filter: url(#wobble) }
.name { display: block; width: calc(var(--knot) * 10.6); stroke: var(--anansi); stroke-width: 6 }
.motto { display: block; width: calc(var(--knot) * 11.4); margin-top: 6px; stroke: var(--ink); stroke-width: 5.5 }

.yours { grid-area: yours }
.his { grid-area: his }
.yours, .his { padding-block: calc(var(--knot) * 1.7) 8px }
.threads { grid-area: threads; display: grid; grid-template-columns: repeat(3, 1fr) }

footer { position: relative; min-height: 104px }
