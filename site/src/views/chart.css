.time-axis {
  grid-area: time;
  position: relative;
  clip-path: inset(-0.4rem 0);
  color: var(--muted-foreground);
  font-size: 0.72rem;
}

.time-axis span {
  position: absolute;
  right: 0.5rem;
  translate: 0 -50%;
  white-space: nowrap;
}

.chart {
  grid-area: chart;
  position: relative;
  overflow: hidden;
  background: var(--paper);
  cursor: crosshair;
  touch-action: none;
  user-select: none;
}

.chart:focus-visible { z-index: 1; outline: 2px solid var(--ring); }
.chart > * { position: absolute; pointer-events: none; }
.chart svg { inset: 0; width: 100%; height: 100%; }

.gridline { inset-inline: 0; border-top: 1px solid var(--border); }

.band { fill: var(--pale-tone); stroke: var(--paper); vector-effect: non-scaling-stroke; }
.band.outer { fill: var(--tone); }

.outline {
  fill: none;
  stroke: var(--foreground);
  stroke-dasharray: 2 3;
  stroke-opacity: 0.4;
  vector-effect: non-scaling-stroke;
}

.name { container-type: inline-size; }

.name span {
  display: block;
  padding: 1px 4px;
  overflow: hidden;
  font-size: 0.68rem;
  font-weight: 600;
  text-shadow: 0 0 3px var(--paper);
  text-overflow: ellipsis;
  white-space: nowrap;
}

@container (width < 40px) {
  .name span { display: none; }
}

.hatching { stroke: var(--clash); stroke-width: 1.3; }
.clash-mark { fill: url(#hatching); stroke: var(--clash); stroke-width: 2px; vector-effect: non-scaling-stroke; }

/* Its shadow fades the rest of the chart. */
.selection {
  border-block: 2px solid var(--primary-text);
  box-shadow: 0 0 0 100vmax color-mix(in srgb, var(--paper) 60%, transparent);
}

.chosen { border: 2px solid var(--foreground); border-radius: 3px; box-shadow: 0 0 0 1px var(--paper); }

.pin { inset-inline: 0; border-top: 1px dashed var(--foreground); }
.cursor { inset-inline: 0; margin-top: -1px; border-top: 2px solid var(--foreground); }

.cursor span {
  position: absolute;
  right: 0;
  padding: 0 0.4rem;
  border-radius: 4px 0 0 4px;
  background: var(--foreground);
  color: var(--paper);
  font-size: 0.7rem;
  translate: 0 -55%;
}

/* At the foot of the chart, half of its label would be cut off. */
.cursor.low span { translate: 0 -100%; }

.cut-off { inset: auto 0 0; border-bottom: 5px solid var(--primary-text); }

.cut-off span {
  position: absolute;
  bottom: 0;
  padding: 0 0.4rem;
  border-radius: 0 4px 0 0;
  background: var(--primary-text);
  color: var(--paper);
  font-size: 0.7rem;
}
