.chairs { display: flex; flex-wrap: wrap; gap: 0.25rem; justify-content: end; max-width: 40%; margin-inline-end: 1rem }
.chairs i { width: 0.8rem; height: 0.8rem; border: 1px solid var(--cloth-edge); border-radius: 50%; background: var(--cloth) }
