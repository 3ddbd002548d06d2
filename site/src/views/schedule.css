.calendar { display: grid; grid-template-columns: repeat(7, minmax(0, 1fr)); gap: 0.5rem }

.column {
  display: flex;
  flex-direction: column;
  gap: 0.4rem;
  padding: 0.5rem;
  border: 1px solid var(--border);
  border-radius: 12px;
  background: var(--card);
}

.column.today { border-color: var(--primary); box-shadow: 0 0 0 1px var(--primary) }
h2 { padding: 0.1rem 0.25rem; color: var(--muted-foreground); font-size: 0.85rem; font-weight: 500 }
h2 span { color: var(--foreground); font: 700 1.2rem var(--font-heading) }
.add { margin-top: auto; color: var(--muted-foreground) }

.stay {
  display: grid;
  gap: 0.05rem;
  justify-content: stretch;
  justify-items: start;
  padding: 0.45rem 0.55rem;
  border-radius: 8px;
  background: var(--tint);
  color: var(--ink);
  font-size: 0.85rem;
  line-height: 1.3;
  overflow-wrap: anywhere;
  text-align: start;
  white-space: normal;
}

.stay:hover { box-shadow: inset 0 0 0 1.5px var(--fill) }
.stay small { color: inherit; font-size: 0.75rem }
.marks { margin-top: 0.2rem }
.load { font-weight: 600 }
.badge { margin-top: 0.2rem; background: var(--destructive-fill); color: var(--destructive-foreground) }

.repeat { display: flex; flex-wrap: wrap; gap: 0.75rem; align-items: center; justify-content: space-between }
.repeat p { margin: 0 }

@media (max-width: 64rem) {
  .calendar { grid-template-columns: repeat(auto-fill, minmax(10rem, 1fr)) }
}
