.dinners {
  display: grid;
  grid-template-columns: repeat(auto-fill, minmax(min(26rem, 100%), 1fr));
  gap: 1rem;
  padding: 0;
  list-style: none;
}

.card { position: relative; display: flex; gap: 1.25rem; align-items: start }
.about { display: grid; gap: 0.35rem; min-width: 0; overflow-wrap: anywhere }
.card:hover { border-color: var(--ring) }
.about > * { margin: 0 }
h3 { font: 600 1.35rem var(--font-heading) }
h3 a { color: inherit; text-decoration: none }
h3 a::after { content: ""; position: absolute; inset: 0 }

.day {
  display: grid;
  flex: none;
  width: 4rem;
  padding-block: 0.6rem;
  border-radius: var(--radius);
  background: var(--primary);
  color: var(--primary-foreground);
  font: 1.75rem/1.1 var(--font-heading);
  text-align: center;
}

.day small { color: inherit; font: 600 0.7rem var(--font-sans); letter-spacing: 0.1em; text-transform: uppercase }
.past .day { background: var(--muted); color: var(--muted-foreground) }
