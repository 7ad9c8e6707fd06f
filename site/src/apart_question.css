.apart-question { overflow-wrap: anywhere }
h2 { margin: 0; outline: none }
p { margin: 0 }
ul { margin: 0.25rem 0 0; padding-inline-start: 1.1rem }
