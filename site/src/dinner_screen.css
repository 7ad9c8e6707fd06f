/* Tighter than the look's own spacing, so that more of the room shows without scrolling. */
main { padding-top: 1.25rem }
main > header { margin-bottom: 0.75rem }
h1 { overflow-wrap: anywhere }

/* Six tabs have to fit a phone, since a row of them gives no sign that it can be scrolled. */
@media (width < 30rem) {
  .sections { flex-wrap: wrap; gap: 0 0.5rem; justify-content: space-between }
  .sections :global([role=tab]) { padding-inline: 0; font-size: 0.82rem }
}
