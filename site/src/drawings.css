.method-name { display: inline-flex; align-items: center; gap: .45em; white-space: nowrap }
.method-name::before { content: ""; width: .7em; height: .7em; border-radius: 3px; background: var(--method) }

.share { display: grid; gap: .25rem }
.share p { display: flex; align-items: baseline; gap: .5rem; max-width: none; margin: 0 }
.share span { flex: 1; min-width: 0; overflow-wrap: anywhere }
.share strong { font-size: 1.15em; font-variant-numeric: tabular-nums; white-space: nowrap }
.share small { min-width: 4.2rem; color: var(--muted-foreground); text-align: end; white-space: nowrap }
.share.is-nothing strong { color: var(--destructive) }

.train {
  aspect-ratio: 300 / 22;
  background: var(--accent);
  mask: url(../bin.svg) 0 0 / 10% 100%;
  print-color-adjust: exact;
}
.train div { height: 100%; background: var(--method); transition: width .2s }

.chart { display: grid; grid-template-columns: auto 1fr; gap: .75rem .6rem; margin: 0 }
.chart figcaption { grid-column: 1 / -1; color: var(--foreground); font-weight: 600 }
.chart input, .x-axis { grid-column: 2 }
.chart input { width: calc(100% + 1rem); margin-inline: -.5rem; max-width: none }
.x-axis, .y-axis { display: flex; justify-content: space-between; color: var(--muted-foreground); font-size: .85rem }
.x-axis { max-width: none; gap: .5rem; margin: -.5rem 0 0; text-align: center }
.x-axis output { color: var(--foreground); font-weight: 600 }
.y-axis { flex-direction: column; margin-block: -.65em; text-align: end }

.plot { position: relative; height: 13rem; border: solid var(--input); border-width: 0 0 1px 1px; border-top: 1px dashed var(--border) }
.plot svg { position: absolute; width: 100%; height: 100%; overflow: visible }
.plot polyline { fill: none; stroke: var(--method); stroke-width: 3; stroke-linejoin: round; vector-effect: non-scaling-stroke }
.cursor { position: absolute; inset-block: 0; border-left: 1px dashed var(--input) }
.dot { position: absolute; width: .9rem; height: .9rem; translate: -50% 50%; border: 2px solid var(--card); border-radius: 50%; background: var(--method) }
