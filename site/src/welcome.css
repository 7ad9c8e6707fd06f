.welcome {
  display: grid;
  grid-template-columns: repeat(auto-fit, minmax(min(22rem, 100%), 1fr));
  gap: 2rem 4rem;
  place-content: center;
  align-items: center;
  max-width: 62rem;
  min-height: 100dvh;
  margin-inline: auto;
  padding: 1.5rem;
}

.motto { font: 600 clamp(2.2rem, 6vw, 3.4rem)/1.05 var(--font-heading) }
.motto em { display: block; color: var(--primary-text) }
.muted { font-size: 1.05rem }
.evening { display: grid; grid-template-columns: repeat(3, 1fr); gap: 1.25rem; margin-top: 1rem }
figure { margin: 0 }
figcaption { font: italic 1.05rem var(--font-heading); text-align: center }
.cloth { fill: var(--cloth); stroke: var(--cloth-edge) }
.from-1 { fill: #96386f }
.from-2 { fill: #d49a2a }
.from-3 { fill: #4c8a72 }
