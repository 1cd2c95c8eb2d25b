.shelf { display: grid; grid-template-columns: repeat(auto-fill, minmax(min(100%, 34rem), 1fr)); align-items: start; gap: 1rem; margin: 0; padding: 0 }
.shelf > p, .shelf > button { grid-column: 1 / -1; margin: 0 }
