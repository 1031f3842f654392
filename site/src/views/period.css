.period { display: grid; gap: 0.5rem; padding: 0.45rem 0.9rem 0.6rem; font-size: 0.85rem; }
.period p { margin: 0; }

header { display: flex; align-items: center; min-height: 2.1rem; }
header h2 { flex: 1 0 auto; font-size: 1.1rem; }
header small { flex: 0 1 8rem; font-size: 0.75rem; line-height: 1.2; text-align: right; }

.fields { display: grid; gap: 0.25rem; }
.fields label { display: grid; grid-template-columns: 2.5rem minmax(0, 1fr); align-items: center; font-size: inherit; font-weight: 400; }
.fields input { grid-column: 2; min-height: 1.8rem; padding-block: 0; font-size: inherit; }

.totals { display: grid; gap: 0.15rem; margin: 0; font-variant-numeric: tabular-nums; }
.totals div { display: grid; grid-template-columns: 1fr auto 2.6rem; }
.totals dt { color: inherit; font-size: inherit; }
.totals dd { margin: 0; font-weight: 600; text-align: right; }
.totals .share { color: var(--muted-foreground); font-weight: 400; }
.sum { padding-top: 0.2rem; border-top: 1px solid var(--border); }
