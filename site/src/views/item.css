.editor { display: grid; grid-template-columns: minmax(0, 1fr); gap: 0.8rem }
.top { display: flex; flex-wrap: wrap; gap: 0.5rem; align-items: end; justify-content: space-between }
.top label { flex: 1 }
.top label input { font-weight: 600 }
.place select { width: 100%; min-width: 0 }

.rule { display: grid; gap: 0.3rem; padding-top: 0.8rem; border-top: 1px solid var(--border) }
.rule .top { align-items: center }
.rule h3 { display: flex; gap: 0.45rem; align-items: center; margin: 0; font-size: 0.9rem }
.rule p { margin: 0; font-size: 0.9rem }
.when { color: var(--muted-foreground); font-size: 0.78rem }
.duty { display: grid; grid-template-columns: minmax(0, 1fr) 5.75rem; gap: 0.5rem }
.duty .input { padding-right: 0.6rem }
.duty input { width: 100%; min-width: 0 }

.adder {
  display: flex;
  flex-flow: row wrap;
  gap: 0.5rem;
  align-items: end;
  max-width: none;
  padding-top: 0.8rem;
  border-top: 1px solid var(--border);
}

.adder label { flex: 1 1 8rem; min-width: 0 }
.adder button { align-self: end }
.adder input { width: 100% }
.adder select { width: auto }
