.floor {
  display: grid;
  grid-template-columns: repeat(auto-fit, minmax(min(22rem, 100%), 1fr));
  gap: 1.75rem 1.5rem;
  padding-top: 0.5rem;
}

.room { padding: 0.6rem 1.25rem 1.25rem; border-radius: var(--radius); background: var(--floor) }
.room :global(.floor-toolbar) { min-height: 2.25rem }

aside .card { --gap: 0.6rem; padding: 1rem }
.figures { display: flex; justify-content: space-between; gap: 0.5rem; margin: 0 }
dt { color: var(--muted-foreground); font-size: 0.8rem }
dd { margin: 0; font: 600 1.7rem/1.2 var(--font-heading) }
.queue { display: grid; grid-template-columns: 1fr 1fr; gap: 0.4rem; padding: 3px }
.queue, .repeats ul { max-height: 20rem; overflow-y: auto }
.repeats li { padding-block: 0.4rem }

/* On a phone, what a host acts on comes before the tables, and the long list after them. */
@media (width < 52rem) {
  .with-aside { gap: 0.75rem }
  .room { order: 1; padding-inline: 0.4rem }
  aside { display: contents }
  .repeats { order: 2 }
}
