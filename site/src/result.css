.result {
  display: grid;
  gap: .6rem;
  padding: 1.2rem 1rem;
  border: 3px solid var(--player, var(--twine));
  border-radius: var(--hand-cut);
  outline: none;
  background: var(--sheet);
  box-shadow: 2px 5px 0 #33231f30;
  text-align: center;
  animation: arrive .5s cubic-bezier(.3, 1.6, .6, 1);
}

.result.you {
  background: repeating-conic-gradient(at 50% 25%, #ffeca8 0 10deg, var(--sheet) 0 20deg);
}

h2, p { margin: 0 }
.headline { display: block; width: 100%; height: 3.4rem; stroke: var(--player, var(--twine)); stroke-width: 6; filter: url(#wobble) }
.final { margin-bottom: .4rem; font: bold 1.2rem var(--font-heading) }

@keyframes arrive { from { scale: .6; opacity: 0 } }
