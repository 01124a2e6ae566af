.lines { display: flex; flex-direction: column; padding-block: 0.3rem; line-height: 1.35 }
.goods { min-width: 12rem; white-space: pre-line; overflow-wrap: anywhere }
.goods a { font-weight: 600 }
.goods small { font-weight: 400 }
