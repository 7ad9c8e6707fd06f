.seating { --gap: 1.25rem }

/* The courses wrap, since a row of tabs gives no sign that it can be scrolled. */
.courses { display: grid; grid-template-columns: repeat(auto-fit, minmax(16.5rem, 1fr)); gap: 0.75rem; padding: 2px; border: 0; box-shadow: none }

.courses :global([role=tab]) {
  height: auto;
  padding: 0.7rem 1rem;
  border: 1px solid var(--border);
  border-radius: var(--radius);
  background: var(--card);
  box-shadow: none;
  white-space: normal;
}

.courses :global([role=tab])::after { content: none }

.courses :global([role=tab][aria-selected=true]) {
  border-color: var(--ring);
  background: var(--selected);
  box-shadow: 0 0 0 1px var(--ring);
}

.course-label { display: grid; flex: 1; grid-template-columns: 1fr fit-content(50%); gap: 0.1rem 1rem; align-items: baseline; text-align: start; overflow-wrap: anywhere }
.course-name { color: var(--foreground); font: 600 1.2rem var(--font-heading) }
.host, .progress { color: var(--muted-foreground); font-size: 0.8rem; font-weight: 400 }
.host.own { color: var(--primary-text); font-weight: 600 }
.progress { grid-column: 1 / -1 }

@media (width < 52rem) {
  .courses { grid-template-columns: repeat(auto-fit, minmax(6rem, 1fr)); gap: 0.4rem }
  .courses :global([role=tab]) { align-items: start; padding: 0.5rem 0.6rem }
  .course-label { grid-template-columns: minmax(0, 1fr) }
  .course-name { font-size: 1.05rem }
  .host, .progress { font-size: 0.72rem }
}
