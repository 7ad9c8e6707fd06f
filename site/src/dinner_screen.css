/* Tighter than the look's own spacing, so that more of the room shows without scrolling. */
main { padding-top: 1.25rem }
main > header { margin-bottom: 0.75rem }
h1 { overflow-wrap: anywhere }
