.dockets {
  display: grid;
  grid-template-columns: repeat(auto-fill, minmax(min(100%, 21rem), 1fr));
  gap: 1.25rem;
  align-items: start;
}

/* A docket has a torn edge along the bottom, like one from a kitchen's printer. */
.docket {
  display: block;
  padding-bottom: 1.25rem;
  border-top: 5px solid var(--fill);
  border-radius: 8px 8px 0 0;
  background: var(--card);
  break-inside: avoid;
  mask: conic-gradient(from -45deg at bottom, #0000, #000 1deg 89deg, #0000 90deg) 50% / 14px 100%;
}

.docket > header, .summary, .out, .chase-note, .unwashed, .with-staff { display: flex; gap: 0.7rem; align-items: center }
.docket > header { margin: 0; padding: 0.9rem 1rem; background: var(--tint) }
.docket hgroup { flex: 1; min-width: 0; overflow-wrap: anywhere }
.docket h2 { color: var(--ink); font: 700 1.25rem var(--font-heading) }
.docket hgroup p { margin: 0; color: var(--ink); font-size: 0.85rem }

.summary { justify-content: space-between; margin: 0; padding: 0.8rem 1rem 0.5rem }
.tally { color: var(--muted-foreground); font-size: 0.85rem }
.meter { height: 4px; margin: 0 1rem 0.4rem; border-radius: 2px; background: var(--secondary) }
.meter div { height: 100%; border-radius: inherit; background: var(--fill); transition: width 0.25s }

ol { margin: 0; padding: 0; list-style: none }
li { margin: 0; border-bottom: 1px dashed var(--border) }

label {
  display: grid;
  grid-template:
    "time name occasion box"
    "time task task box" / auto minmax(0, 1fr) auto auto;
  gap: 0 0.7rem;
  line-height: 1.3;
  overflow-wrap: anywhere;
  align-items: center;
  padding: 0.45rem 1rem;
  cursor: pointer;
}

label:hover { background: var(--muted) }
input { grid-area: box; width: 1.25rem; height: 1.25rem; margin: 0 }
time { color: var(--ink); font: 600 0.85rem ui-monospace, "Liberation Mono", monospace }
label time { grid-area: time }
label strong { grid-area: name }
label :global(.occasion) { grid-area: occasion }
label small { grid-area: task; color: var(--muted-foreground); font-weight: 400 }
.done strong { color: var(--muted-foreground); text-decoration: line-through }
.out { margin: 0; padding: 0.6rem 1rem 0; color: var(--muted-foreground); font-size: 0.85rem }

.chase-note, .unwashed, .with-staff {
  margin: 0.8rem 1rem 0;
  padding: 0.6rem 0.75rem;
  border-radius: 8px;
  background: var(--destructive-soft);
  color: var(--destructive);
  font-size: 0.85rem;
}

.with-staff { background: var(--secondary); color: inherit; overflow-wrap: anywhere }
.unwashed { border: 2px solid; font-weight: 600; overflow-wrap: anywhere }

@media print {
  .dockets { grid-template-columns: 1fr 1fr }
  .docket { border: 1px solid #999; mask: none }
  .meter { display: none }
}
