.course { flex: 1; padding-block: 0.25rem }
.about { flex: 1 1 10rem; overflow-wrap: anywhere }
