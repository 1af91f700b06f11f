.pair { display: grid; grid-template-columns: 1fr 1fr; align-items: start; gap: 1rem }
h2 { overflow-wrap: anywhere }
