.report { display: grid; gap: 0.5rem; max-width: none; overflow-wrap: anywhere }
p { margin: 0 }
ul { max-width: none; max-height: 16rem; margin: 0; overflow-y: auto }
