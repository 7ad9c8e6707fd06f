.guest-name:not(:hover) { text-decoration: none }
.guest-name { font-weight: 600; text-align: start }
.guest-name + small { display: block }
.changes { display: flex; justify-content: end; margin-block: -0.4rem }
.changes > :global(button) { margin: 0 }
