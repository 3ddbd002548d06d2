fieldset { display: block; margin: 0; padding: 0; border: 0 }
.rooms { display: grid; grid-template-columns: repeat(auto-fit, minmax(15rem, 1fr)); gap: 0.6rem; align-items: start }
.room { display: grid; padding: 0.4rem; border: 1px solid var(--border); border-radius: 10px }

.branch {
  display: flex;
  gap: 0.5rem;
  align-items: center;
  min-height: 0;
  padding: 0.12rem 0.4rem 0.12rem calc(0.4rem + var(--depth) * 1.1rem);
  justify-content: start;
  border-radius: 6px;
  text-align: start;
  overflow-wrap: anywhere;
}

.branch:hover:enabled { background: var(--muted) }
.branch:disabled { color: var(--muted-foreground); opacity: 1 }
.branch:disabled .box { opacity: 0.5 }
.kind-room, .kind-station { font-weight: 600 }

.box {
  display: grid;
  flex: none;
  place-items: center;
  width: 1.05rem;
  height: 1.05rem;
  border: 1px solid var(--input);
  border-radius: 4px;
}

.box :global(svg) { width: 0.8rem; height: 0.8rem; stroke-width: 3 }
.branch:not([aria-checked="false"]) .box { border-color: var(--fill); background: var(--fill); color: var(--card) }

@media (pointer: coarse) {
  .branch { padding-block: 0.45rem }
}
