.host {
  grid-area: host;
  display: grid;
  grid-template-columns: minmax(0, 1fr) var(--hand);
  align-items: center;
  column-gap: calc(var(--knot) * .6);
  min-height: calc(var(--knot) * 5.4);
  align-self: center;
}

.spider { align-self: start; width: 100%; height: calc(var(--knot) * 7.1); margin-bottom: calc(var(--knot) * -1.7) }

.bubble {
  position: relative;
  z-index: 1;
  display: grid;
  align-content: center;
  gap: .3em;
  min-height: calc(var(--knot) * 4);
  padding: .45em 1em;
  border: 3px solid var(--anansi);
  border-radius: 30px 22px 28px 20px / 22px 30px 20px 28px;
  background: var(--sheet);
  font-size: clamp(13px, var(--knot) * .68, 24px);
}

.bubble::after {
  content: "";
  position: absolute;
  top: 55%;
  right: -12px;
  width: 20px;
  height: 20px;
  border: solid var(--anansi);
  border-width: 3px 3px 0 0;
  background: var(--sheet);
  rotate: 45deg;
}

p { margin: 0 }
.prompt { color: var(--you); font-size: .88em; font-weight: bold; line-height: 1.2 }
.legend { color: var(--soft-ink); font-weight: normal }
.unbroken { white-space: nowrap }
.flag { vertical-align: -.18em }
.remark { font-family: var(--font-heading); line-height: 1.25 }

@media (max-width: 860px), (max-height: 450px) {
  .host { min-height: max(108px, var(--knot) * 6); padding-inline: 8px 2px; column-gap: 8px }
  .spider { align-self: center; height: auto; margin: 0 }
  .bubble { padding: .35em .9em .35em .7em; border-radius: var(--hand-cut); font-size: clamp(11px, 3.2vw, 16px) }
}

@media (max-width: 560px) {
  .remark { font-family: var(--font-sans); line-height: 1.15 }
}
