.overview {
  grid-area: overview;
  position: relative;
  margin-left: 0.5rem;
  border-left: 1px solid var(--border);
  cursor: grab;
  touch-action: none;
  user-select: none;
}

.overview > * { position: absolute; right: 0; pointer-events: none; }
.overview svg { width: 100%; height: 100%; }
.overview small { padding: 0 0.25rem; color: var(--muted-foreground); font-size: 0.65rem; white-space: nowrap; }
.last { bottom: 0; }

.bars { fill: var(--pale-tone); }
.bars.boxed_in, .bars.waiting { fill: var(--tone); }

.flag { width: 0.6rem; min-height: 3px; background: var(--clash); }

.measured { left: 0; min-height: 2px; background: color-mix(in srgb, var(--primary-text) 30%, transparent); }

.window {
  left: 0;
  min-height: 6px;
  border: 2px solid var(--foreground);
  border-radius: 3px;
}
