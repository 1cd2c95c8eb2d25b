.flags { display: flex; flex-wrap: wrap; gap: 0.25rem }
.flags:empty { display: none }
.badge { font-size: 0.75rem }

.relative { display: flex; align-items: center; gap: 0.7rem; margin: 0 }
.thumb { flex: none; width: 6.5rem; padding-top: 0.2rem; border-radius: 6px; background: var(--stage); overflow: hidden }
.about { display: flex; flex-wrap: wrap; align-items: center; gap: 0.1rem 0.5rem; min-width: 0 }
.about .link { height: auto; min-height: 0; padding: 0; font-weight: 600; text-align: start; white-space: normal }
.about small { flex-basis: 100%; color: var(--muted-foreground) }
