.dinner-table { width: 100%; max-width: 26rem; margin-inline: auto; break-inside: avoid }
h3 { margin-bottom: 0.4rem; font: italic 600 1.05rem var(--font-heading); text-align: center; overflow-wrap: anywhere }

.setting {
  display: grid;
  grid-template-columns: minmax(0, 1fr) 6.25rem minmax(0, 1fr);
  grid-auto-rows: 3.75rem;
  column-gap: 0.35rem;
  direction: ltr;
}

svg { grid-column: 2; width: 100%; height: 100% }
.place { display: grid; grid-column: 1; padding-block: 0.15rem }
.place.right { grid-column: 3 }
.cloth { fill: var(--cloth); stroke: var(--cloth-edge); stroke-width: 1.5 }
.plate { fill: var(--card); stroke: var(--cloth-edge) }
.thread { fill: none; stroke: var(--destructive); stroke-width: 2 }
.reunion-thread { fill: none; stroke: var(--reunion); stroke-width: 2.5; stroke-dasharray: 0 5; stroke-linecap: round }
text { fill: var(--muted-foreground); font-size: 11px; text-anchor: middle; dominant-baseline: central }
