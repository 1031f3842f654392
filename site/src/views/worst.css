.worst { padding: 0.3rem 0.9rem 0.6rem; border-top: 1px solid var(--border); font-size: 0.85rem; }
.worst p { margin: 0.5rem 0 0.3rem; }

header { display: flex; flex-wrap: wrap; align-items: center; justify-content: space-between; }
header h2 { font-size: 1.1rem; }
.worst :global([role="tabpanel"]) { padding: 0; }

.delays { margin: 0.25rem -0.4rem 0; padding: 0; list-style: none; }
.delays li { margin: 0; }

.delays button {
  display: grid;
  grid-template-columns: minmax(0, 1fr) auto;
  gap: 0 0.5rem;
  width: 100%;
  padding: 0.3rem 0.4rem;
  border-radius: 6px;
  line-height: 1.3;
}

.delays button:hover { background: var(--secondary); }
.who { overflow: hidden; text-overflow: ellipsis; white-space: nowrap; }

.worst-place { font-size: 0.8rem; }

.columns-of-quay { display: flex; height: 4.5rem; border-bottom: 3px solid var(--quay-edge); }
.columns-of-quay div { display: flex; flex: 1; align-items: end; justify-content: center; }
.columns-of-quay span { width: 88%; border-radius: 2px 2px 0 0; background: var(--pale-tone); }
.columns-of-quay .highest { background: var(--tone); }

.ends { display: flex; justify-content: space-between; color: var(--muted-foreground); font-size: 0.72rem; }
