.flag-link, .caveat { color: var(--clash); }
.caveat { margin: -0.3rem 0 0; font-size: 0.75rem; }

.flags { padding: 0.75rem 0.9rem; overflow-y: auto; font-size: 0.85rem; }
.flags h2 { font-size: 1.1rem; }
.flags p { margin: 0.3rem 0; }

ul { margin: 0; padding: 0; list-style: none; }
li { display: grid; margin: 0.75rem 0 0; padding-left: 0.6rem; border-left: 3px solid var(--clash); overflow-wrap: anywhere; }
.left-out { border-color: var(--input); }
.title { display: flex; justify-content: space-between; }

@media screen {
  .flags { max-height: 40rem; }
}
