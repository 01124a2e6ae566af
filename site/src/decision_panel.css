form { display: flex; flex: 1 1 18rem; flex-wrap: wrap; gap: 0.5rem; margin: 0 }
form input { flex: 1 1 8rem; width: auto }
.batch-bar > small { flex-basis: 100%; order: 1 }
