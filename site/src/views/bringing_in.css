/* Only the findings scroll, so the summary and the buttons are always in sight. */
.bring-in {
  display: flex;
  flex-direction: column;
  gap: 0;
  width: min(40rem, 100vw - 1rem);
  max-width: none;
  max-height: min(52rem, 100dvh - 1rem);
  padding: 0;
  overflow: hidden;
  overflow-wrap: anywhere;
}

h2, .findings, footer { margin: 0; padding: 0.8rem clamp(0.9rem, 3vw, 1.4rem) }
h2 { font-size: 1.35rem }
h3, p, ul { margin: 0 }
h3 { font-size: 1.1rem }

.findings, section { display: grid; grid-template-columns: minmax(0, 1fr); gap: 0.6rem }
.findings { gap: 1.1rem; overflow-y: auto; border-block: 1px solid var(--border); outline-offset: -2px }
.muted { font-size: 0.85rem }

.plain-list > li { display: flex; flex-wrap: wrap; align-items: center; gap: 0.3rem 1rem; margin: 0 }
label { display: flex; flex: 1; align-items: start; gap: 0.6rem; font-weight: 400 }
label input { flex: none; margin-top: 0.15rem }
select { width: auto; max-width: 100% }

.words { flex: 1 1 8rem; min-width: 0 }
.text { font-weight: 600 }
.words small { display: block; color: var(--muted-foreground); font-size: 0.85rem }

footer { display: flex; flex-wrap: wrap; align-items: center; justify-content: end; gap: 0.5rem }
.summary { flex: 1; font-weight: 600 }

@media (max-width: 34rem) {
  .summary { flex-basis: 100% }
}
