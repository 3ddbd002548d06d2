.story { display: grid; gap: 1rem; overflow-wrap: anywhere }
hgroup p { margin: 0; color: var(--muted-foreground); font-size: 0.8rem }
h2 { font: 700 1.5rem var(--font-heading) }
h3 { margin: 0; font-size: 0.95rem }
h3 small { color: var(--muted-foreground); font-weight: 400; white-space: nowrap }

ol { display: grid; margin: 0; padding: 0; list-style: none }
li { position: relative; display: flex; gap: 0.75rem; margin: 0; padding-bottom: 1rem }
li:last-child { padding-bottom: 0 }
li > div { flex: 1; min-width: 0 }

/* A line joins each tenant to the next. */
li:not(:last-child)::before {
  content: "";
  position: absolute;
  inset: 2.25rem auto 0.25rem calc(1rem - 1px);
  border-left: 2px dotted var(--input);
}

.why { margin: 0.1rem 0 0; color: var(--muted-foreground); font-size: 0.85rem }
.weekly { padding-top: 1rem; border-top: 1px solid var(--border) }

.task {
  display: grid;
  gap: 0.15rem;
  margin-top: 0.45rem;
  padding: 0.5rem 0.7rem;
  border-radius: 8px;
  background: var(--tint);
}

.task.unassigned { background: var(--destructive-soft) }
.task p { margin: 0; color: var(--destructive); font-size: 0.85rem }
.details { display: flex; flex-wrap: wrap; gap: 0 0.75rem; align-items: center; font-size: 0.75rem }
.details > :global(.occasion), .when { color: var(--ink) }
.success { display: inline-flex; gap: 0.2rem; align-items: center }
.task.let-go { background: var(--muted); color: var(--muted-foreground) }
.task.let-go p, .let-go .details > :global(.occasion) { color: inherit }
