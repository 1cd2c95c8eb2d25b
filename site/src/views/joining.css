.join { width: min(30rem, 100vw - 1rem); max-width: none; overflow-wrap: anywhere }
h2 { margin: 0 0 1rem; font-size: 1.35rem }
select { width: 100%; min-width: 0; text-overflow: ellipsis }

.outcome { margin: 0 }
.outcome p { margin: 0.7rem 0 0 }

footer { display: flex; flex-wrap: wrap; justify-content: end; gap: 0.5rem; margin-top: 1.2rem }
