ol { margin: 0; padding: 0 }

li, .blank {
  display: flex;
  align-items: center;
  gap: 1rem;
  margin: 0;
  padding-block: .8rem;
  color: var(--ink);
  font: 1.1rem/1.35 var(--font-heading);
  overflow-wrap: anywhere;
}

li + li { border-top: 2px dashed #e3cfa6 }
.portrait { flex: none; width: 72px; overflow: visible }
