.thread {
  --basket: calc(var(--knot) * 3.2);
  --cord: max(var(--basket) / 2, min(50cqw - var(--knot) * 1.4, 100cqw - var(--knot) * 5.4));
  --text: clamp(11.5px, var(--knot) * .6, 21px);
  container-type: inline-size;
  position: relative;
  font-size: var(--text);
}

.cord {
  position: absolute;
  bottom: 0;
  left: var(--cord);
  height: calc(var(--length) * var(--knot));
}

.cord::before {
  content: "";
  position: absolute;
  inset: calc(var(--knot) * -2.6) auto 0 -1.5px;
  width: 3px;
  background: repeating-linear-gradient(150deg, var(--twine) 0 3px, #c89b68 3px 5px);
}

.cloud {
  position: absolute;
  bottom: calc(100% + var(--knot) * 1.9);
  width: calc(var(--knot) * 5);
  max-width: none;
  translate: -50%;
}

/* Each row is one knot tall, with its knot at the middle. */
.knots, .words { position: absolute; top: calc(var(--knot) / 2); margin: 0; padding: 0 }
.knot, .word { display: block; height: var(--knot); margin: 0; line-height: var(--knot) }
.knot { position: relative }

.knot::before {
  content: "";
  position: absolute;
  top: 50%;
  width: .72em;
  height: .56em;
  border-radius: 55% 45% 60% 40%;
  background: var(--twine);
  translate: -50% -50%;
  rotate: -25deg;
}

.destination:not(.passed)::before { box-shadow: 0 0 0 .2em var(--gold), 0 0 0 .33em var(--you) }

/* No ending has ten words, so a number that has to leave room for a star has just one digit. */
.height {
  position: absolute;
  top: calc(50% - .5em);
  left: calc(var(--text) * -1.75 - 1ch);
  color: var(--soft-ink);
  font-size: max(10px, .75em);
  line-height: 1;
}

.flags { display: flex; align-items: center }
.flags:not(:has(*)) { display: none }

/* Only one flag fits between a knot and its word, so your star goes on the other side. */
.knot .flags { position: absolute; height: 100% }
.knot .flag { position: absolute }
.knot .flag.you { right: .6em }
.knot .flag.anansi { left: .6em }

.words { left: calc(var(--basket) / 2); font-family: var(--font-heading) }

/* A word sits on its knot as on a ruled line, so the last one stands on the ground. */
.word { color: var(--crayon); translate: 0 -.45em; text-shadow: 0 0 3px var(--paper), 0 0 5px var(--paper) }

/* A word that's too long for the room beside its thread is written smaller. */
.words { --room: calc(100cqw + 4px - var(--cord) - var(--basket) / 2); --letter-width: .62 }
.word { font-size: min(1em, var(--room) / var(--letters) / var(--letter-width)); text-rendering: geometricPrecision }

.word.faint { opacity: .8; font-style: italic }

.basket {
  position: absolute;
  bottom: 0;
  width: var(--basket);
  translate: -50% calc(var(--height) * var(--knot) * -1);
  transition: translate .28s cubic-bezier(.4, 0, .5, 1);
}

/* He hauls a story up hand over hand. */
.hauled .basket { transition: translate 2.4s linear(0, .25 15% 25%, .5 40% 50%, .75 65% 75%, 1 90%) }
.hauled .words { opacity: .45; transition: opacity 2.4s }

.rider {
  display: block;
  width: 100%;
  overflow: visible;
  transform-origin: 50% 15%;
  animation: sway 2.6s ease-in-out infinite alternate;
}

.thread:nth-child(2) .rider { animation-duration: 3.1s }
.thread:nth-child(3) .rider { animation-duration: 2.2s }
.kept .rider { animation-name: none }

@keyframes sway { from { rotate: -3deg } to { rotate: 3deg } }

.tally {
  position: absolute;
  display: flex;
  gap: .3em;
  top: calc(100% + 12px);
  left: max(var(--cord), 4.4em);
  margin: 0;
  padding: 0 .6em;
  border: 2px solid var(--twine);
  border-radius: var(--hand-cut);
  background: var(--sheet);
  font-weight: bold;
  line-height: 26px;
  white-space: nowrap;
  translate: -50%;
}

.kept .tally { border-color: var(--player); background: var(--player); color: #fff }

.cover { position: absolute; inset: 0 1px -48px; width: auto; height: auto; border-radius: 18px; background: none }
.inviting .cover { border: clamp(2px, .2em, 3px) dashed #d99a1b; cursor: pointer }
.inviting .cover:hover { border-style: solid; background: #f7c23c1c }
.inviting .tally { background: #ffe9a3 }

@media (max-width: 560px), (max-height: 450px) {
  .thread { --cord: calc(var(--basket) / 2 + 8px) }
  .words { --letter-width: .55; font-family: var(--font-sans) }
  .tally { left: 50%; padding-inline: .4em }
}

/* The sky and the grass keep their crayon colors, so edges of the page's color set these off. */
@media (forced-colors: active) {
  .cord::before, .knot::before { forced-color-adjust: none; background: CanvasText; box-shadow: -2px 0 Canvas, 2px 0 Canvas }
  .destination:not(.passed)::before { box-shadow: 0 0 0 .18em Canvas, 0 0 0 .33em CanvasText, 0 0 0 .45em Canvas }
}
