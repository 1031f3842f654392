.editor {
  --code-min-height: 13rem;
  --code-max-height: 13rem;

  width: 60rem;
  max-width: calc(100vw - 1rem);
  font-size: 0.875rem;
}

.settings { display: flex; flex-wrap: wrap; align-items: center; gap: 0.4rem 1.5rem; }
.settings label { display: flex; align-items: center; gap: 0.5rem; white-space: nowrap; }
.settings :global(input:not([type="checkbox"])) { width: 11rem; min-width: 0; }

.preview p { margin: 0; }

.preview { min-height: 2.6rem; }

.doubts {
  max-height: 6.2rem;
  margin-block: 0.2rem;
  padding: 0.2rem 0.5rem;
  overflow-y: auto;
  overflow-wrap: anywhere;
  border: 1px solid var(--border);
  border-radius: 8px;
  color: var(--clash);
}

.column-guide {
  display: grid;
  grid-template-columns: auto 1fr;
  gap: 0.15rem 1rem;
  margin: 0;
  padding: 0.7rem 0.9rem;
  border-radius: 8px;
  background: var(--sand);
  font-size: 0.8rem;
}

.column-guide dt { color: inherit; font-size: inherit; font-weight: 600; }
.column-guide dd { margin: 0; }

footer { display: flex; flex-wrap: wrap; gap: 0.5rem; }

@media (width < 40rem) {
  .column-guide { grid-template-columns: 1fr; }
}
