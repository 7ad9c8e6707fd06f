.sheets { display: grid; grid-template-columns: repeat(auto-fill, minmax(min(16.5rem, 100%), 1fr)); gap: 1rem }
.sheets.by-table { grid-template-columns: repeat(auto-fill, minmax(min(32rem, 100%), 1fr)) }

.sheet {
  padding: 1.4rem 1.5rem;
  border: 1px solid var(--cloth-edge);
  outline: 1px solid var(--cloth-edge);
  outline-offset: -0.45rem;
  background: var(--card);
  font-family: var(--font-heading);
  font-size: 1rem;
  overflow-wrap: anywhere;
  break-inside: avoid;
}

.occasion, h4 { margin: 0; color: var(--primary-text); font: 600 0.68rem var(--font-sans); letter-spacing: 0.14em; text-transform: uppercase }
.occasion, h3 { text-align: center }
h3 { margin-block: 0.3rem 0.8rem; font: italic 1.45rem/1.15 var(--font-heading) }
dl { display: grid; gap: 0.15rem; margin: 0 }
dl div { display: flex; flex-wrap: wrap; gap: 0 0.4rem; align-items: baseline }
dt { display: flex; flex: 1 0 auto; gap: 0.4rem; align-items: baseline; max-width: 100%; font: inherit }
dt::after { content: ""; flex: 1; border-bottom: 1px dotted var(--input) }
dd { margin: 0; margin-inline-start: auto; font-weight: 600; text-align: end }
.sittings { display: grid; grid-template-columns: repeat(auto-fit, minmax(9rem, 1fr)); gap: 1rem }
ol { margin-block: 0.4rem 0; padding-inline-start: 1.5rem; font-size: 0.95rem }
li { margin: 0 }
