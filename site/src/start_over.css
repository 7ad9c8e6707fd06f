h2, p { margin: 0; overflow-wrap: anywhere }
