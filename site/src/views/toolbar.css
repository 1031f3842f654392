.toolbar {
  grid-area: tools;
  display: flex;
  flex-wrap: wrap;
  align-items: center;
  gap: 0.25rem 0.75rem;
  padding: 0.3rem 0.75rem;
  border-top: 1px solid var(--border);
  font-size: 0.8rem;
}

.group { display: flex; align-items: center; gap: 0.25rem; }

select { width: auto; min-height: 1.8rem; padding-block: 0; font-size: inherit; }

.quay-range { flex: 0 1 20rem; margin-left: auto; }
.quay-range span { flex: 0 0 7.5rem; color: var(--muted-foreground); white-space: nowrap; }
.quay-range > :global(div) { flex: 1; }
