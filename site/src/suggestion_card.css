.offered { --gap: 0.7rem; padding: 1rem; border-color: var(--ring) }
h3 { display: flex; gap: 0.5rem; align-items: center; color: var(--primary-text) }
.pair { display: grid; grid-template-columns: 1fr 1fr; gap: 0.5rem }
.pair p { display: grid; align-content: center; margin: 0; padding: 0.45rem 0.6rem; border: 2px dashed var(--ring); border-radius: 0.5rem; line-height: 1.2; overflow-wrap: anywhere }
