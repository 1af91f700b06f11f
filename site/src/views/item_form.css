.pair { display: grid; grid-template-columns: 1fr 1fr; align-items: start; gap: 1rem }
.item-form :global(h2) { overflow-wrap: anywhere }
