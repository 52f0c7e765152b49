.choosing { overflow-wrap: anywhere }
.heading { display: grid; grid-template-columns: minmax(0, 1fr) auto; gap: .5rem; align-items: baseline }

/* A test's whole row can be pressed. */
li { position: relative }
a::after { content: ""; position: absolute; inset: 0 }
