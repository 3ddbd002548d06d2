.tonight { display: grid; grid-template-columns: minmax(0, 1fr) 21rem; gap: 1.25rem; align-items: start }
aside { position: sticky; top: 4.5rem; max-height: calc(100dvh - 5.5rem); overflow-y: auto }

/* The shifts and the lanes share three columns: names, hours and a last word. */
.board { --names: 11.5rem; --last: 7.75rem; container-type: inline-size }

.board :global(.line) {
  display: grid;
  grid-template-columns: var(--names) minmax(0, 1fr) var(--last);
  align-items: center;
}

.board :global(.last) { padding-left: 0.75rem }

.board :global(.caption) {
  color: var(--muted-foreground);
  font-size: 0.7rem;
  font-weight: 600;
  letter-spacing: 0.06em;
  text-transform: uppercase;
}

.board :global(.ruled) {
  border-right: 1px solid var(--border);
  background: linear-gradient(to right, var(--border) 1px, transparent 1px) 0 0 / calc(100% / var(--columns)) 100%;
}

.legend { display: flex; flex-wrap: wrap; gap: 0.4rem 1.1rem; margin: 1rem 0 0 }
.key { display: inline-flex; gap: 0.4em; align-items: center; color: var(--muted-foreground); font-size: 0.75rem }
.key::before { content: ""; width: 1em; height: 1em; border-radius: 3px }
.hatched::before { background: repeating-linear-gradient(-45deg, currentColor 0 2px, transparent 2px 4px) }
.red::before { border-radius: 50%; background: var(--destructive-fill) }
.grey::before { border-radius: 50%; background: var(--muted-foreground) }

.chase-banner, .with-staff {
  display: flex;
  flex-wrap: wrap;
  gap: 0.4rem 0.7rem;
  align-items: center;
  margin-top: 0.75rem;
  padding: 0.55rem 0.9rem;
  border: 1px solid color-mix(in srgb, var(--destructive) 25%, transparent);
  border-radius: 12px;
  background: var(--destructive-soft);
  color: var(--destructive);
}

.chase-banner a { color: inherit; font-weight: 600 }
.with-staff { border-color: var(--border); background: var(--secondary); color: inherit }
.chase-banner span, .with-staff span { flex: 1 1 12rem }

@media (max-width: 68rem) {
  .tonight { grid-template-columns: minmax(0, 1fr) }
  aside { display: none }
}

@media (max-width: 40rem) {
  .board { --names: 9.5rem; --last: 0rem }
  .board :global(.last), .board :global(.hint) { display: none }
}
