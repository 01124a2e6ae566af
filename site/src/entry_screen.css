hgroup { overflow-wrap: anywhere }
.fill { display: flex; flex-wrap: wrap; align-items: end; gap: 0.5rem }
input { width: 9rem; text-align: end }
