main {
  position: relative;
  isolation: isolate;
  display: grid;
  grid-template: "scene" 1fr "earth" auto / minmax(0, 1fr);
  min-height: 100dvh;
  overflow: clip;
  outline: none;
  background: var(--paper);
  color: var(--ink);
}

.scene {
  --hand: max(230px, var(--knot) * 11.8);
  display: grid;
  grid-template:
    "title host host" minmax(calc(var(--knot) * 5.4), 1fr)
    "yours threads his" minmax(calc(var(--knot) * 21.6), auto)
    / var(--hand) minmax(0, 1fr) var(--hand);
  column-gap: calc(var(--knot) * .6);
  width: min(100%, var(--knot) * 60);
  margin-inline: auto;
  padding-inline: calc(var(--knot) * .7);
}

h1 { grid-area: title; align-self: start; margin: calc(var(--knot) * .7) 0 0; rotate: -2deg; filter: url(#wobble) }
.name { display: block; width: calc(var(--knot) * 10.6); stroke: var(--anansi); stroke-width: 6 }
.motto { display: block; width: calc(var(--knot) * 11.4); margin-top: 6px; stroke: var(--ink); stroke-width: 5.5 }

.yours { grid-area: yours }
.his { grid-area: his }
.yours, .his { padding-block: calc(var(--knot) * 1.7) 8px }

/* The village comes into view as the cards in front of it are played. */
.village { grid-area: yours; place-self: end center; z-index: -2; width: 80%; transition: opacity 1s; will-change: opacity }
.village.covered { opacity: 0 }
.village.mirrored { grid-area: his; width: 66%; scale: -1 1 }

.glance { grid-area: glance; display: none; container-type: size; z-index: 1 }
.threads { grid-area: threads; display: grid; grid-template-columns: repeat(3, 1fr) }

.dealing :is(.yours, .his, .glance, .threads) { visibility: hidden }

.earth { grid-area: earth; position: relative; z-index: -1; min-height: 104px }
footer { grid-area: earth; margin-top: 58px }

/* On a small screen, the hands lie below the ground, and his is summed up above the threads. */
@media (max-width: 860px), (max-height: 450px) {
  main { grid-template: "title" "host" "glance" 20px "threads" "earth" "yours" "his" "tools" 1fr / minmax(0, 1fr) }
  .scene { display: contents; --hand: calc(var(--knot) * 8.4) }
  h1 { display: flex; align-items: center; justify-content: center; gap: 10px; margin-top: 6px; rotate: none }
  .name { width: calc(var(--knot) * 6.4) }
  .village { display: none }
  .glance { display: block }
  .threads { height: calc(var(--knot) * 21.6); padding-inline: 4px }
  .earth { min-height: 48px }
  .yours, .his { padding: 8px 8px 0 }
  footer { grid-area: tools; margin-top: 16px }
}

/* On a phone held sideways, your hand and the threads share one screenful, where a scroll stops. */
@media (min-width: 561px) and (max-height: 450px) {
  main {
    grid-template:
      "title title"
      "host host"
      "yours glance" 16px
      "yours threads" minmax(calc(100dvh - 64px), auto)
      "yours earth" 48px
      "his his"
      "tools tools"
      / 39.5% minmax(0, 1fr);
  }

  .glance { translate: 0 2px }
  .threads { align-self: end; margin-top: -3px }
  .earth { grid-column: 1 / -1 }
  .yours { padding: 4px 2px 4px 6px }
  main, .yours { scroll-snap-align: start }
  footer { scroll-snap-align: end }
}
