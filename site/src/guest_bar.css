/* style.css keeps room for this bar at its tallest. */
.guest-bar {
  position: sticky;
  z-index: 2;
  bottom: 0.75rem;
  margin-top: 0.75rem;
  padding: 0.6rem 0.6rem 0.7rem 1rem;
  border: 1px solid var(--ring);
  border-radius: var(--radius);
  background: var(--popover);
  box-shadow: 0 0.5rem 2rem #0003;
}

.who { display: flex; flex: 1; flex-wrap: wrap; gap: 0 0.75rem; align-items: baseline; max-height: 5.5rem; overflow-y: auto; overflow-wrap: anywhere }
h3 { margin: 0; font: 600 1.15rem var(--font-heading) }
p { margin: 0 }
dl { display: grid; grid-template-columns: fit-content(30%) 1fr; gap: 0.25rem 0.6rem; max-height: 5.5rem; margin: 0.2rem 0 0; overflow-y: auto; font-size: 0.8rem }
dl div { display: contents }
dt { align-self: start; padding-inline: 0.45rem; border-radius: 0.3rem; background: var(--meets-chosen); color: var(--foreground); font-weight: 600 }
dd { margin: 0 }

/* A phone has the app's own bar along the bottom. */
@media (width < 52rem) {
  .guest-bar { position: fixed; inset: auto 0.5rem 4.25rem }
}
