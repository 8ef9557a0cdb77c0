/* Only the article scrolls, under the strip of kente, so the button always shows and covers nothing. */
dialog.telling[open] { display: flex; flex-direction: column; gap: .5rem; padding-top: var(--kente-height) }
button { align-self: center; margin: 0 }

article {
  display: grid;
  justify-items: center;
  gap: .75rem;
  margin: 0;
  padding-block: calc(var(--page-top) - var(--kente-height)) .25rem;
  overflow-y: auto;
  scroll-padding: .25rem;
  text-align: center;
}

p { margin: 0 }
h2 { color: var(--player) }

.sunburst {
  padding: 1.2rem 2.2rem;
  margin-block: -1rem -.8rem;
  background:
    radial-gradient(closest-side, transparent 60%, var(--sheet)),
    repeating-conic-gradient(#ffe27a 0 10deg, transparent 0 20deg);
}

.portrait { display: block; width: min(150px, 18vh); overflow: visible; animation: hop .5s 3 }

.formula { color: var(--soft-ink); font: italic .85rem/1.3 var(--font-heading) }
.sum { color: var(--player); font-weight: bold }

#tale { font: clamp(1.25rem, 4vw, 1.8rem)/1.35 var(--font-heading); text-wrap: balance; overflow-wrap: anywhere }
#tale span { animation: write .3s calc(var(--order) * 80ms) backwards }

@media (max-height: 450px) {
  dialog.telling[open] { gap: .25rem; padding-bottom: .6rem }
  article { gap: .3rem; padding-top: .6rem }
  .sunburst { padding: .6rem 1.4rem; margin-block: -.6rem }
  .portrait { width: 13vh }
  #tale { font-size: 1.25rem }
}

@keyframes write { from { opacity: 0 } }
@keyframes hop { 50% { translate: 0 -10px; rotate: 3deg } }
