.sign-dialog { width: min(58rem, 100vw - 1rem); max-width: none }
.sign-dialog h2 { margin: 0 0 1rem; font-size: 1.5rem }
