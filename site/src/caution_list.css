.cautions { display: grid; flex-basis: 100%; gap: 0.5rem; overflow-wrap: anywhere }
.cautions:not(:has(.caution)) { display: none }
.caution { display: grid; gap: 0; margin: 0 }
