.notes { display: grid; gap: 0.7rem; margin: 0; padding: 0; list-style: none; outline: none }
.notes:empty { display: none }
.notes li { display: flex; align-items: start; gap: 0.6rem; margin: 0 }
.notes li > div { flex: 1; min-width: 0 }
.notes strong { margin-inline-end: 0.5rem }
.notes p { margin: 0; white-space: pre-wrap }

form { display: grid; gap: 0.5rem; max-width: none; margin: 0 }
