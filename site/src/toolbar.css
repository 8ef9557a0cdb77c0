.toolbar {
  display: flex;
  flex-wrap: wrap;
  justify-content: space-between;
  gap: 8px;
  width: min(100%, var(--knot) * 60);
  margin-inline: auto;
  padding: 0 calc(var(--knot) * .7) 8px;
}

.tools { display: flex; flex-wrap: wrap; justify-content: center; gap: 8px }

select { width: auto }

@media (max-width: 960px) {
  .toolbar button { padding-inline: 6px }
}

@media (max-width: 860px), (max-height: 450px) {
  .toolbar { justify-content: center }
  .tools { display: contents }
}
