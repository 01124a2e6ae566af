.lines { display: flex; flex-direction: column; padding-block: 0.3rem; line-height: 1.35 }
.goods { min-width: 12rem; white-space: pre-line; overflow-wrap: anywhere }
.goods a { font-weight: 600 }
.goods small { font-weight: 400 }

form { display: flex; flex: 1 1 18rem; flex-wrap: wrap; gap: 0.5rem; margin: 0 }
form input { flex: 1 1 8rem; width: auto }
.batch-bar > small { flex-basis: 100%; order: 1 }
