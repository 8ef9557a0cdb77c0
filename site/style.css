@import "stet/look";

@palette { color: #b8430f; gray: warm }

:root {
  --paper: #fbf3df;
  --sheet: #fffdf6;
  --ink: #33231f;
  --soft-ink: #6b554a;
  --twine: #8a5a33;
  --you: #bd400c;
  --anansi: #5b2f94;
  --gold: #f7c23c;
  --font-sans: "Trebuchet MS", "Liberation Sans", sans-serif;
  --font-heading: Georgia, "DejaVu Serif", serif;
  --hand-cut: 14px 6px 16px 7px / 7px 15px 6px 14px;

  /* The distance between knots, from which the whole scene takes its scale. */
  --knot: clamp(17px, min((100dvh - 130px) / 26, 2.2vw), 38px);

  background: var(--paper);
}

body { background: none; color: var(--ink) }

/* Each part of a story has its own crayon, on the cards, the threads and the written tale. */
.beginning { --crayon: #23702f; --wash: #e4f3cf }
.middle { --crayon: #1c5ca3; --wash: #e2eefb }
.ending { --crayon: #b0263c; --wash: #fde3da }

.you { --player: var(--you) }
.anansi { --player: var(--anansi) }

@media (prefers-reduced-motion: reduce) {
  *, ::before, ::after { animation: none !important; transition: none !important }
}
