.seating { --gap: 1.25rem }
.courses { gap: 0.75rem; padding: 2px; border: 0; box-shadow: none }

.courses :global([role=tab]) {
  flex: 1 0 auto;
  height: auto;
  padding: 0.7rem 1rem;
  border: 1px solid var(--border);
  border-radius: var(--radius);
  background: var(--card);
  box-shadow: none;
}

.courses :global([role=tab])::after { content: none }

.courses :global([role=tab][aria-selected=true]) {
  border-color: var(--ring);
  background: var(--selected);
  box-shadow: 0 0 0 1px var(--ring);
}

.course-label { display: grid; flex: 1; grid-template-columns: 1fr auto; gap: 0.1rem 1rem; align-items: baseline; text-align: start }
.course-name { color: var(--foreground); font: 600 1.2rem var(--font-heading) }
.host, .progress { color: var(--muted-foreground); font-size: 0.8rem; font-weight: 400 }
.host.own { color: var(--primary-text); font-weight: 600 }
.progress { grid-column: 1 / -1 }

@media (width < 52rem) {
  .courses { flex-wrap: wrap; gap: 0.4rem }
  .courses :global([role=tab]) { flex: 1 1 6rem; align-items: start; min-width: 0; padding: 0.5rem 0.6rem; white-space: normal }
  .course-label { grid-template-columns: minmax(0, 1fr); overflow-wrap: anywhere }
  .course-name { font-size: 1.05rem }
  .host, .progress { font-size: 0.72rem }
}
