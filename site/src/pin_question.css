h3 { margin: 0; font: 600 1.05rem var(--font-heading) }
h3 small { font: 400 0.85rem var(--font-sans) }
p { margin: 0 }
ul { margin: 0.25rem 0 0; padding-inline-start: 1.1rem }
.repeats, .reunions { font-weight: 600 }
