.roll-call { grid-column: 1 / -1; display: grid; grid-template-columns: minmax(0, 1fr); gap: 0.6rem; padding: 0.75rem 0.9rem; font-size: 0.85rem; }
.roll-call h2 { font-size: 1.1rem; }
.roll-call p { margin: 0; font-size: 0.8rem; }

.roll-table { --background: var(--paper); }
.blockers { white-space: normal; }

@media screen {
  .roll-table { max-height: 35rem; }
}
