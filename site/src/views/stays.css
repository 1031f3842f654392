.stays { display: grid; grid-template-columns: minmax(0, 1fr); align-content: start; gap: 0.6rem; padding: 0.75rem 0.9rem; font-size: 0.85rem; }

header { display: flex; flex-wrap: wrap; align-items: center; gap: 0.5rem; }
header hgroup { flex: 1 1 20rem; }
header h2 { font-size: 1.1rem; }
header p { margin: 0; font-size: 0.8rem; }

.stay-table { --background: var(--paper); }
.still-here { display: block; color: var(--primary-text); font-weight: 600; line-height: 1; }

@media (width >= 40rem) {
  .stay-table :global(:is(td, th):not(:first-child)) { padding-left: 0; }
}

@media screen {
  .stay-table { max-height: 35rem; }
}
