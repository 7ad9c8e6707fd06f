.seat {
  position: relative;
  display: grid;
  gap: 0.1rem;
  align-content: center;
  justify-content: stretch;
  min-width: 0;
  min-height: 2.75rem;
  padding: 0.1rem 0.55rem;
  border: 1px solid var(--cloth-edge);
  border-radius: 0.5rem;
  background: var(--card);
  font-size: 0.82rem;
  line-height: 1.12;
  text-align: start;
  white-space: normal;
  user-select: none;
}

.seat:enabled:hover { border-color: var(--ring) }
.name { display: -webkit-box; overflow: hidden; -webkit-box-orient: vertical; -webkit-line-clamp: 2; font-weight: 600; overflow-wrap: anywhere }
.about { display: flex; flex-wrap: wrap; gap: 0 0.45rem; align-items: center; color: var(--muted-foreground); font-size: 0.72rem; white-space: nowrap }
.about :global(svg) { width: 0.75rem; height: 0.75rem }
.again, .reunion, .stay, .pinned { display: inline-flex; gap: 0.15rem; align-items: center }
.again { color: var(--destructive); font-weight: 700 }
.reunion { font-weight: 700 }
.stay { color: var(--stay) }
.pinned { color: var(--primary-text) }
.pinned :global(svg) { fill: currentColor }
.vacant { border-style: dashed; background: none; color: var(--muted-foreground); text-align: center; opacity: 1 }
.repeated { border-color: color-mix(in srgb, var(--destructive) 55%, transparent) }
.staying::before { content: ""; position: absolute; inset: 0.4rem auto 0.4rem 1px; width: 3px; border-radius: 2px; background: var(--stay) }
.suggested { border: 2px dashed var(--ring); padding-inline: calc(0.55rem - 1px) }
.meets-chosen { border-color: var(--warning-mark); background: var(--meets-chosen) }
.seat[aria-pressed=true] { border-color: var(--primary); background: var(--primary) }
.seat[aria-pressed=true] span { color: var(--primary-foreground) }

.effects { position: absolute; top: -0.5rem; right: -0.3rem; display: flex; gap: 0.15rem }

.effect, .on-reunions, .kept-apart {
  padding: 0.05rem 0.3rem;
  border: 1px solid var(--cloth-edge);
  border-radius: 1rem;
  background: var(--card);
  font-size: 0.72rem;
  font-weight: 700;
}

.effect.better { border-color: var(--success); background: var(--success); color: var(--card) }
.effect.worse { border-color: transparent; background: var(--destructive-soft); color: var(--destructive) }
.on-reunions, .kept-apart { display: flex; gap: 0.15rem; align-items: center; white-space: nowrap }
.effects :global(svg) { width: 0.75rem; height: 0.75rem }
.on-reunions { border: 1px dotted; color: var(--reunion) }
.on-reunions.better { border-style: solid; background: var(--reunion); color: var(--card) }
.kept-apart { border-color: var(--foreground); background: var(--foreground); color: var(--card) }

@media screen {
  .seat:has(.kept-apart) { background-image: repeating-linear-gradient(135deg, transparent 0 5px, var(--cloth) 5px 8px) }
}
