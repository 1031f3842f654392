.moment {
  grid-area: moment;
  display: flex;
  flex-wrap: wrap;
  align-items: center;
  gap: 0.3rem 0.75rem;
  padding: 0.45rem 0.75rem;
}

.moment h2 { flex: 1 0 14rem; min-width: 0; white-space: nowrap; font-size: 1.1rem; font-variant-numeric: tabular-nums; }

.play { min-width: 5rem; }

.key { display: flex; flex-wrap: wrap; gap: 0 0.7rem; margin: 0; padding: 0; font-size: 0.8rem; list-style: none; }
.key b { display: inline-block; min-width: 2ch; }

.plan { grid-area: plan; }

.water {
  overflow: clip;
  background:
    radial-gradient(18px 5px at 20px 8px, transparent 85%, #fff1 92%, transparent) 0 0 / 83px 31px,
    linear-gradient(light-dark(#4fa6a6, #0c3039), light-dark(#1f7480, #124450));
}

.berths, .marks { position: relative; margin-inline: var(--time-width) var(--overview-width); }

/* A row of boats is 2em wide, so this sets their beam. */
.berths { font-size: 0.95rem; }

.calm { position: absolute; inset: 0; display: grid; place-items: center; margin: 0; color: white; }

.quay { border-top: 3px solid var(--quay-edge); background: light-dark(#e2d5b9, #35312a); }
.marks { height: 1.35rem; font-size: 0.72rem; line-height: 1.35rem; }
.marks span { position: absolute; padding-left: 0.25rem; border-left: 1px solid var(--quay-edge); white-space: nowrap; }

.boat {
  all: unset;
  position: absolute;
  height: 2em;
  container-type: inline-size;
  cursor: pointer;
}

.boat:focus-visible { outline: 2px solid white; }
.boat svg { display: block; width: 100%; height: 100%; overflow: visible; filter: drop-shadow(1px 2px 1.5px #0006); }

.boat span {
  position: absolute;
  inset: 0 20% 0 14%;
  align-content: center;
  overflow: hidden;
  color: var(--on-tone);
  font-size: clamp(0.55rem, 12cqw, 0.8rem);
  font-weight: 600;
  text-align: center;
  text-overflow: ellipsis;
  white-space: nowrap;
}

@container (width < 52px) {
  .boat span { display: none; }
}

.hull { fill: #c08a4e; stroke: #4f2f14; stroke-width: 1.6; vector-effect: non-scaling-stroke; }
.boat[aria-pressed="true"] .hull { stroke: white; stroke-width: 3; }
.planks { fill: none; stroke: #4f2f14; stroke-opacity: 0.35; stroke-width: 0.7; }
.deckhouse { fill: #f8f4ea; stroke: #4f2f14; stroke-width: 0.6; }
.awning { fill: var(--tone); }

/* Both boats in a clash have to show, although they're in one place. */
.flagged { opacity: 0.75; border-radius: 6px; background: var(--hatching), var(--paper); outline: 2px solid var(--clash); }

/* Boats glide only during playback. Under the pointer they have to keep up exactly. */
@media (prefers-reduced-motion: no-preference) {
  .playing .boat { transition: left 0.45s, bottom 0.45s, translate 0.45s, opacity 0.45s; }
  .playing .awning { transition: fill 0.2s; }

  @starting-style {
    .playing .boat { opacity: 0; translate: -2em -2em; }
  }
}

@media (width < 40rem) {
  .berths { font-size: 0.6rem; }
}
