.toolbar {
  display: flex;
  flex-wrap: wrap;
  justify-content: space-between;
  gap: 8px;
  width: min(100%, var(--knot) * 60);
  margin-inline: auto;
  padding: 0 calc(var(--knot) * .7) 8px;
}

.tools { display: flex; flex-wrap: wrap; justify-content: center; gap: 8px }

button, select {
  width: auto;
  border: 2px solid var(--twine);
  border-radius: var(--hand-cut);
  background-color: var(--sheet);
  color: var(--ink);
  font-weight: bold;
}

button:disabled { opacity: 1; border-color: #c9a97f; background-color: #f6e7c8; color: #97816a }
button:enabled:hover { background-color: #ffe9a3 }

@media (max-width: 860px) {
  .toolbar { justify-content: center }
  .tools { display: contents }
}
