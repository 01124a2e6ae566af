.narrowing { display: grid; grid-template-columns: repeat(2, minmax(0, 18rem)); gap: 0.75rem }
