.hand { outline: none; font-size: clamp(12px, var(--knot) * .56, 19px) }

header {
  display: flex;
  align-items: baseline;
  justify-content: space-between;
  gap: .5em;
  margin-bottom: .7em;
  padding: .3em .7em;
  border: 2px solid var(--player);
  border-radius: var(--hand-cut);
  background: var(--sheet);
  color: var(--player);
  white-space: nowrap;
}

header.active { background: var(--player); color: #fff }
h2 { margin: 0; font: bold 1.15em/1.4 var(--font-heading); color: inherit }
.score { margin: 0; font-weight: bold }

ul {
  display: grid;
  grid-template-columns: repeat(2, minmax(0, 1fr));
  grid-auto-rows: minmax(calc(var(--knot) * 3.15), auto);
  gap: .5em;
  margin: 0;
  padding: 0;
  list-style: none;
}

li { display: grid; margin: 0; --tilt: -.8deg }
.beginning + :not(.beginning), .middle + .ending { grid-column: 1 }
li:nth-child(3n) { --tilt: 1deg }
li:nth-child(3n + 2) { --tilt: .3deg }

.phrase-card {
  display: grid;
  grid-template: auto 1fr / auto 1fr;
  align-items: center;
  gap: 0 .35em;
  padding: .25em .45em .3em;
  border: 2px solid var(--crayon);
  border-radius: var(--hand-cut);
  background: repeating-linear-gradient(140deg, transparent 0 5px, #fff7 5px 8px) var(--wash);
  box-shadow: 1px 3px 0 #33231f30;
  color: var(--ink);
  font-size: inherit;
  text-align: left;
  white-space: normal;
  user-select: none;
  rotate: var(--tilt);
  transition: scale .15s, rotate .15s, box-shadow .15s, background-color .3s;
}

.loose { width: 11em }

.drop, .pip {
  width: 1.35em;
  border-radius: 50% 45% 52% 46%;
  background: var(--crayon);
  color: #fff;
  font: bold 1em/1.35 var(--font-sans);
  text-align: center;
}

.part { display: flex; align-items: center; justify-content: space-between; color: var(--crayon); font: bold .82em/1 var(--font-sans) }
.phrase { grid-column: span 2; container-type: inline-size; font: 1em/1.14 var(--font-heading); --letter-width: .62 }

/* A word that's too long for its card is written smaller. */
.phrase span { font-size: min(1em, 100cqw / var(--letters) / var(--letter-width)); text-rendering: geometricPrecision }

.his-drops, .his-drops > span { display: flex; align-items: center; gap: 1px; white-space: nowrap }

.his-drops {
  gap: .5em;
  width: fit-content;
  height: 100%;
  margin: 0 auto;
  padding-inline: .5em;
  border-radius: var(--hand-cut);
  background: var(--sheet);
  box-shadow: 0 0 0 1px var(--anansi);
  color: var(--anansi);
  font-size: min(13px, 2.85cqw, 72cqh);
}

.his-drops > span { color: var(--crayon) }
.pip:first-child { margin-left: .15em }

button { cursor: pointer }
button[aria-disabled="true"] { cursor: default; opacity: 1 }
button[aria-disabled="false"]:hover { rotate: 0deg; scale: 1.03 }

/* A card that fits nowhere yet stays readable, since you need it for counting ahead. */
.phrase-card.idle {
  border: 2px dashed color-mix(in srgb, var(--crayon) 50%, var(--paper));
  background: var(--paper);
  box-shadow: none;
  color: var(--soft-ink);
}

.hand .phrase-card[aria-pressed="true"], .playing .phrase-card {
  z-index: 1;
  box-shadow: 0 0 0 4px var(--gold), 3px 9px 10px #33231f50;
  rotate: -2.5deg;
  scale: 1.07;
}

@media (max-width: 860px), (max-height: 450px) {
  .hand { font-size: clamp(10.5px, 3.1vw, 14px) }
  header { margin-bottom: .5em; padding-block: 0 }
  ul { grid-template-columns: repeat(4, minmax(0, 1fr)); grid-auto-rows: minmax(44px, auto); gap: .4em }
  .beginning { grid-column: span 2 }
  .phrase-card { padding-inline: .3em }
  .hand .phrase-card[aria-pressed="true"], .playing .phrase-card { rotate: 0deg; scale: 1.02 }
}

@media (min-width: 561px) and (max-height: 450px) {
  .hand.you { font-size: clamp(11px, min(3.4dvh, 1.8vw), 14px) }
  .you ul { grid-template-columns: repeat(2, minmax(0, 1fr)) }
  .you .beginning { grid-column: auto }
  .you .phrase-card { padding-block: .15em }
}

@media (max-width: 560px), (max-height: 450px) {
  .phrase { font-family: var(--font-sans); --letter-width: .55 }
}
