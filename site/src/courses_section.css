.course { flex: 1; min-width: 0; padding-block: 0.25rem }
h3 { margin: 0; font: 600 1.2rem var(--font-heading) }
.course :global(.avatar) { width: 1.4rem; height: 1.4rem }
.about { flex: 1 1 4.5rem; overflow-wrap: anywhere }
.course > button { max-width: 100% }
.host-name { overflow: hidden; text-overflow: ellipsis }
