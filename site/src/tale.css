article { display: grid; justify-items: center; gap: .75rem; text-align: center }
p { margin: 0 }
h2 { color: var(--player) }

.sunburst {
  padding: 1.2rem 2.2rem;
  margin-block: -1rem -.8rem;
  background:
    radial-gradient(closest-side, transparent 60%, var(--sheet)),
    repeating-conic-gradient(#ffe27a 0 10deg, transparent 0 20deg);
}

.portrait { display: block; width: min(150px, 18vh); overflow: visible; animation: hop .5s 3 }

.formula { color: var(--soft-ink); font: italic .85rem/1.3 var(--font-heading) }
.sum { color: var(--player); font-weight: bold }

#tale { font: clamp(1.25rem, 4vw, 1.8rem)/1.35 var(--font-heading); text-wrap: balance; outline: none }
#tale span { animation: write .3s calc(var(--order) * 80ms) backwards }

@keyframes write { from { opacity: 0 } }
@keyframes hop { 50% { translate: 0 -10px; rotate: 3deg } }
