.chart { display: grid; grid-template-columns: minmax(0, 1fr) 13rem; gap: 1rem 2.5rem }

/* The gutter grows to fit the scale's longest label. */
.plot {
  --least-gutter: 3.5rem;
  --gutter: max(var(--least-gutter), var(--scale-chars) * 1ch + 0.5rem);
  container-type: inline-size;
  position: relative;
  min-height: 23rem;
  margin: 0.75rem 0 2rem var(--gutter);
  direction: ltr;
  font-size: 0.75rem;
}
.plot > * { position: absolute }

svg { inset: 0; width: 100%; height: 100%; overflow: visible }
.backlog { fill: var(--stage); fill-opacity: 0.55 }
.gap { fill: var(--destructive); fill-opacity: 0.85 }
.curve { fill: none; stroke: var(--stage); stroke-width: 2; stroke-linejoin: round; vector-effect: non-scaling-stroke }

.y-tick, .x-tick { color: var(--muted-foreground); white-space: nowrap; font-variant-numeric: tabular-nums }
.y-tick { left: 0; right: 0; border-top: 1px solid var(--border) }
.y-tick > span { position: absolute; right: calc(100% + 0.5rem); translate: 0 -55% }
.x-tick { top: 100%; left: calc(var(--x) * 1%); height: 0.35rem; border-left: 1px solid }

/* A label is centered on its mark, unless that would take it past either of the plot's margins. */
.x-tick > span {
  position: absolute;
  top: 0.55rem;
  max-width: calc(var(--gutter) + 100cqw + 1rem);
  overflow: hidden;
  text-overflow: ellipsis;
  translate: clamp(var(--x) * -1cqw - var(--gutter), -50%, (100 - var(--x)) * 1cqw + 1rem - 100%);
}

.wait-line { right: 0; border-top: 1.5px dashed var(--foreground) }
.wait-line:not(.cut)::before {
  content: "";
  position: absolute;
  width: 0.65rem;
  height: 0.65rem;
  translate: -50% -55%;
  border: 1.5px solid var(--foreground);
  border-radius: 50%;
  background: var(--stage);
}
.wait-line > span { position: absolute; right: calc(100% + 0.5rem); translate: 0 -95%; white-space: nowrap; font-weight: 600 }
.wait-line.long > span { right: auto; left: 0.6rem; translate: 0 -115% }

.column { top: 0; bottom: 0 }
.column.picked { background: color-mix(in srgb, var(--foreground) 7%, transparent); border-right: 1px solid var(--foreground) }

.readout { display: flex; flex-direction: column; gap: 0.75rem }
.readout h3 { margin: 0; font-size: 1rem }
.readout ul { display: grid; grid-template-columns: repeat(auto-fill, minmax(9rem, 1fr)); gap: 0.6rem; margin: 0; padding: 0 }
.readout li { display: grid; align-content: start; padding-inline-start: 0.65rem; border-inline-start: 4px solid var(--stage); font-size: 0.85rem; line-height: 1.35 }
.readout input { width: 100% }

@media (width < 52rem) {
  .chart { grid-template-columns: minmax(0, 1fr) }
  .plot { --least-gutter: 3rem; min-height: 16rem; margin-right: 1rem }
}
