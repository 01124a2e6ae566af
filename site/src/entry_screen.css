hgroup { overflow-wrap: anywhere }
fieldset { display: flex; flex-flow: row wrap; align-items: end; gap: 0.5rem; padding: 0; border: 0 }
fieldset > * { align-self: end }
[inputmode] { width: 9rem }
.price { text-align: end }
