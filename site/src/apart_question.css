p { margin: 0 }
ul { margin: 0.25rem 0 0; padding-inline-start: 1.1rem }
