form { overflow-wrap: anywhere }
h2 { margin: 0; outline: none }
p { margin: 0 }
