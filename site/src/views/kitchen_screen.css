.kitchen-screen { display: grid; grid-template-columns: minmax(0, 1fr) 28rem; gap: 1.25rem; align-items: start }
.outline { --cell: 6.9rem; display: grid; grid-template-columns: minmax(0, 1fr); gap: 0.6rem }
aside { position: sticky; top: 4.5rem; max-height: calc(100dvh - 5.5rem); overflow-y: auto; scroll-margin-top: 4.5rem }

.rows { max-height: none; padding: 0; border: 0; background: none; overflow: visible }
.rows :global([role="treeitem"]) { position: relative; padding-right: calc(4 * var(--cell)) }
.rows :global([aria-selected="true"]) { background: var(--secondary) }
.name { display: block; overflow: hidden; text-overflow: ellipsis; white-space: nowrap }
.kind-room { font: 700 1.05rem var(--font-heading) }
.kind-station { color: var(--muted-foreground); font-weight: 600 }

.cells { display: grid; grid-template-columns: repeat(4, var(--cell)); place-items: center }
.rows .cells { position: absolute; inset: 0 0 0 auto }
.heads { justify-content: end }
.own, .passed { padding: 0.05rem 0.5rem; border-radius: 1rem; font-size: 0.78rem; white-space: nowrap }
.own { background: var(--selected); box-shadow: inset 0 0 0 1px color-mix(in srgb, var(--primary) 35%, transparent); color: var(--primary-text); font-weight: 600 }
.passed { color: var(--muted-foreground); font-weight: 400 }
.legend { margin: 0 0 0.4rem; color: var(--muted-foreground); font-size: 0.8rem }
.legend .passed { padding: 0 }

@media (max-width: 68rem) {
  .kitchen-screen { grid-template-columns: minmax(0, 1fr) }
  aside { position: static; max-height: none }
}

@media (max-width: 40rem) {
  .outline { --cell: 2.6rem }
  .name { font-size: 0.8rem }
  .own, .passed { padding-inline: 0.15rem; font-size: 0.64rem }
  .heads :global(.occasion) { flex-direction: column; align-self: start; font-size: 0.58rem; text-align: center; white-space: normal }
  .heads :global(svg) { width: 1rem; height: 1rem }
}
