.floor {
  display: grid;
  grid-template-columns: repeat(auto-fit, minmax(min(22rem, 100%), 1fr));
  gap: 1.75rem 2rem;
  padding-top: 0.5rem;
}

.room { padding: 0.6rem 1.25rem 1.25rem; border-radius: var(--radius); background: var(--floor) }
.room :global(.floor-toolbar) { min-height: 2.25rem; overflow-wrap: anywhere }

/* The figures and the waiting guests stay in reach while a large room scrolls by. */
aside { --gap: 0.75rem; position: sticky; top: 4rem; display: flex; flex-direction: column; max-height: calc(100dvh - 5rem); overflow-y: auto }
aside .card { --gap: 0.6rem; padding: 1rem }
.figures { display: flex; flex-wrap: wrap; justify-content: space-between; gap: 0.5rem; margin: 0 }
dt { color: var(--muted-foreground); font-size: 0.8rem }
dd { margin: 0; font: 600 1.7rem/1.2 var(--font-heading) }
.queue { display: grid; grid-template-columns: 1fr 1fr; gap: 0.4rem; padding: 3px }
.queue, .pairs ul { max-height: 20rem; overflow-y: auto }
.reasons { display: grid; gap: 0.5rem; max-height: 10rem; overflow-y: auto }
.reasons p { margin: 0 }
.pairs { display: flex; flex-direction: column; min-height: 7.5rem }
.pairs li { padding-block: 0.4rem }
.legend { display: flex; flex-wrap: wrap; gap: 0.3rem 1.25rem; margin: 1.5rem 0 0; padding: 0; color: var(--muted-foreground); font-size: 0.78rem; list-style: none }
.legend li { display: flex; gap: 0.35rem; align-items: center; margin: 0 }
.legend i { width: 1.1rem }
.legend .line { border-top: 2px solid var(--destructive) }
.legend .dotted { border-top: 3px dotted var(--reunion) }
.legend .reunion { display: flex; gap: 0.15rem; align-items: center }
.legend .stay { display: flex; padding-left: 0.2rem; border-left: 3px solid; color: var(--stay) }
.legend .swatch { height: 0.8rem; border: 1px solid var(--warning-mark); border-radius: 0.2rem; background: var(--meets-chosen) }

/* On a phone, what a host acts on comes before the tables, and the long list after them. */
@media (width < 52rem) {
  .with-aside { gap: 0.75rem }
  .room { order: 1; padding-inline: 0.4rem }
  aside { display: contents }
  .pairs { order: 2 }
}
