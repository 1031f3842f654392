@import "stet/look";

@palette { color: #14657a; gray: warm }

:root {
  --font-heading: "Iowan Old Style", "Palatino Linotype", Palatino, Georgia, serif;
  --sand: light-dark(#f3ede1, #14171a);
  --paper: light-dark(#fffdf8, #1c2024);
  --quay-edge: light-dark(#8a7a5c, #6f6550);
  --clash: light-dark(#7326c9, #c9a0ff);
  --hatching: repeating-linear-gradient(135deg, var(--clash) 0 1.5px, transparent 1.5px 6px);
}

html, body { background: var(--sand); }

/* Each category has one colour wherever it's drawn, and a paler one for the quayside row. */
.working {
  --tone: light-dark(#227896, #4aa6c4);
  --pale-tone: light-dark(#b5d8e2, #24505f);
  --on-tone: light-dark(white, #111);
}

.waiting {
  --tone: light-dark(#f0b93a, #e8b347);
  --pale-tone: light-dark(#f6dda6, #6b5320);
  --on-tone: #111;
}

.boxed_in {
  --tone: light-dark(#c9342a, #f2665a);
  --pale-tone: light-dark(#f08f80, #9e352d);
  --on-tone: light-dark(white, #111);
}

.idle {
  --tone: light-dark(#bdb7aa, #9b9a96);
  --pale-tone: light-dark(#e4dfd3, #3a3d40);
  --on-tone: #111;
}

.swatched::before {
  content: "";
  display: inline-block;
  width: 0.75em;
  height: 0.75em;
  margin-right: 0.4em;
  border-radius: 2px;
  background: var(--tone);
}

.strip { display: flex; height: 0.9rem; overflow: hidden; border-radius: 4px; }
.strip .part { background: var(--tone); }

.page { max-width: 110rem; margin-inline: auto; padding: 0 1rem 2rem; }

.masthead { display: flex; flex-wrap: wrap; align-items: center; gap: 0.5rem 0.75rem; padding-block: 0.6rem; }
.masthead > svg { width: 1.9rem; height: 1.9rem; color: var(--primary-text); }
.masthead hgroup { flex: 1 1 16rem; }
.masthead h1 { font-size: 1.35rem; line-height: 1.2; }
.masthead p { margin: 0; color: var(--muted-foreground); font-size: 0.8rem; }

main { display: grid; grid-template-columns: minmax(0, 1fr) 21rem; gap: 0.75rem; }

.panel :is(h2, h3) { margin: 0; }
.panel { min-width: 0; border: 1px solid var(--border); border-radius: 10px; background: var(--paper); }

/* The view from above and the chart share a column, so each boat lies straight over her own band. */
.wharf {
  --time-width: 3.9rem;
  --overview-width: 4.4rem;

  display: grid;
  grid-template:
    "moment moment moment" auto
    "plan   plan   plan" auto
    "time   chart  overview" max(21rem, 100dvh - 26.5rem)
    "tools  tools  tools" auto
    "detail detail detail" auto
    / var(--time-width) minmax(0, 1fr) var(--overview-width);
  overflow: clip;
}

/* The figures mustn't set the height of their row, or the chart would stretch during a drag. */
@media (width >= 62rem) {
  aside { contain: size; overflow-y: auto; }
}

@media (width < 62rem) {
  main { grid-template-columns: minmax(0, 1fr); }
}

@media (width < 40rem) {
  .page { padding-inline: 0.5rem; }
  .wharf { --time-width: 3.2rem; --overview-width: 2.6rem; }
}
