.notes { display: grid; grid-template-columns: repeat(auto-fill, minmax(min(100%, 28rem), 1fr)); gap: 1rem; align-items: start }
.notes:empty { display: none }
.note { display: grid; gap: 0.75rem; overflow-wrap: anywhere }
.note p { margin: 0; color: var(--muted-foreground) }
.note button { max-width: 100%; white-space: normal }
h3 { margin: 0; font-size: 1rem }
h3 small { display: inline; color: var(--muted-foreground); font-weight: 400 }

.note ul { display: grid; gap: 0.3rem; margin: 0; padding: 0; list-style: none }

.note li {
  display: flex;
  flex-wrap: wrap;
  gap: 0.15rem 0.75rem;
  align-items: center;
  justify-content: space-between;
  margin: 0;
  padding: 0.5rem 0.75rem;
  border-radius: 8px;
  background: var(--destructive-soft);
}

.note li strong { margin-right: 0.3rem; color: var(--destructive) }
:is(.staffed, .bills).note li { background: var(--secondary) }
:is(.staffed, .bills).note li strong { color: inherit }
.note .let-go { background: var(--muted); color: var(--muted-foreground) }
.note .let-go strong, .let-go :global(.occasion) { color: inherit }
.choice { display: flex; flex-basis: 100%; gap: 0.75rem; align-items: center }
.choice button { margin-inline-start: auto; border: 1px solid var(--border); background: var(--card) }
.all { justify-self: end }
.note li > small { flex-basis: 100% }
.note li > span:first-child { flex: 1 }
.missed { padding-block: 0.25rem }

/* The look cuts a list's rows short, but each of these jobs has to be read. */
.missed div, .missed div > * { white-space: normal; overflow-wrap: anywhere }
.all-clear { display: flex; gap: 0.6rem; align-items: center; max-width: none; color: var(--success); font-weight: 500 }
