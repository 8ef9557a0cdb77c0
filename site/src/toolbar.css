.toolbar {
  display: flex;
  flex-wrap: wrap;
  justify-content: space-between;
  gap: 8px;
  width: min(100%, var(--knot) * 60);
  margin-inline: auto;
  padding: 58px calc(var(--knot) * .7) 8px;
}

.tools { display: flex; flex-wrap: wrap; justify-content: center; gap: 8px }

button, select {
  width: auto;
  border: 2px solid var(--twine);
  border-radius: var(--hand-cut);
  background-color: var(--sheet);
  color: var(--ink);
  font-weight: bold;
}

button:enabled:hover { background-color: #ffe9a3 }
