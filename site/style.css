@import "stet/look";

@palette { color: #b8430f; gray: warm }

:root {
  --paper: #fbf3df;
  --sheet: #fffdf6;
  --ink: #33231f;
  --soft-ink: #6b554a;
  --twine: #8a5a33;
  --you: #bd400c;
  --anansi: #5b2f94;
  --gold: #f7c23c;
  --font-sans: "Trebuchet MS", "Liberation Sans", sans-serif;
  --font-heading: Georgia, "DejaVu Serif", serif;
  --hand-cut: 14px 6px 16px 7px / 7px 15px 6px 14px;

  /* The distance between knots, from which the whole scene takes its scale. */
  --knot: clamp(17px, min((100dvh - 130px) / 26, 2.2vw), 38px);

  background: var(--paper);
}

@media (max-width: 860px), (max-height: 450px) {
  :root { --knot: clamp(13px, min(100dvh / 52, 4vw) - 1px, 23px) }
}

@media (min-width: 561px) and (max-height: 450px) {
  :root { --knot: clamp(12.7px, min((100dvh - 64px) / 21.6, 2.1vw), 18px); scroll-snap-type: y proximity }
}

body { background: none; color: var(--ink) }

button:not(.plain), select { border-radius: var(--hand-cut); font-weight: bold }

button:not(.plain, .primary), select {
  border: 2px solid var(--twine);
  background-color: var(--sheet);
  color: var(--ink);

  &:enabled:hover { background-color: #ffe9a3 }
  &:disabled { opacity: 1; border-color: #c9a97f; background-color: #f6e7c8; color: #97816a }
}

button.primary { min-height: 40px; padding-inline: 1.3rem; font-size: 1rem }

/* Each part of a story has its own crayon, on the cards and the threads. */
.beginning { --crayon: #23702f; --wash: #e4f3cf }
.middle { --crayon: #1c5ca3; --wash: #e2eefb }
.ending { --crayon: #b0263c; --wash: #fde3da }

/* The players' flags differ in shape as well as in color: a star for you, and a diamond for him. */
.you {
  --player: var(--you);
  --flag: polygon(50% 0, 65% 32%, 100% 38%, 75% 62%, 81% 98%, 50% 81%, 19% 98%, 25% 62%, 0 38%, 35% 32%);
}

.anansi { --player: var(--anansi); --flag: polygon(50% 0, 92% 50%, 50% 100%, 8% 50%) }

.flag {
  display: inline-block;
  flex: none;
  width: 1.1em;
  height: 1.1em;
  background: var(--player);
  clip-path: var(--flag);
}

/* Forced colors blank any background that isn't a system color. The look leaves a held card as it is. */
@media (forced-colors: active) {
  .flag:is(.you, .anansi), .hand .flag:not([aria-pressed="true"] *) { background: CanvasText }
}

/* A dialog is a page of a storybook, with a strip of kente along its top. */
dialog.page {
  --kente-height: 14px;
  --page-top: 2.4rem;
  width: min(42rem, 100vw - 1.5rem);
  max-width: none;
  padding: var(--page-top) clamp(1rem, 4vw, 2.2rem) 1.5rem;
  border: 3px solid var(--ink);
  border-radius: var(--hand-cut);
  background:
    repeating-linear-gradient(90deg, var(--gold) 0 22px, var(--ink) 0 26px, #2f8f46 0 48px, var(--ink) 0 52px, #d8402f 0 74px, var(--ink) 0 78px)
    top / 100% var(--kente-height) no-repeat local var(--sheet);
  color: var(--ink);
}

dialog.page::backdrop { background: #2a154660; backdrop-filter: none }
dialog.page header { display: flex; align-items: center; justify-content: space-between; gap: 1rem }
dialog.page h2 { margin: 0; font: bold 1.5rem/1.2 var(--font-heading) }

@media (prefers-reduced-motion: reduce) {
  *, ::before, ::after { animation: none !important; transition: none !important }
}
