.stay-card {
  grid-area: detail;
  display: grid;
  align-content: center;
  gap: 0.3rem;
  min-height: 6.2rem;
  padding: 0.3rem 0.75rem 0.5rem;
  border-top: 1px solid var(--border);
  outline: none;
  font-size: 0.8rem;
}

.stay-card p { margin: 0; }

.guide { display: grid; grid-template-columns: repeat(auto-fit, minmax(12rem, 1fr)); gap: 0.4rem 1.5rem; color: var(--muted-foreground); }
.guide b { color: var(--foreground); }

header { display: flex; flex-wrap: wrap; align-items: center; gap: 0 0.6rem; }
header h3 { font-size: 1.05rem; }
header button { margin-left: auto; }

.spells { display: flex; flex-wrap: wrap; gap: 0 1rem; margin: 0; padding: 0; list-style: none; }
.spells button:hover { text-decoration: underline; }
