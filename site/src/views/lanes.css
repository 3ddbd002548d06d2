.heading { margin-top: 0.9rem; padding: 0.9rem 0 0.35rem; border-top: 1px solid var(--border) }
.heading > .caption.hint { font-weight: 400; letter-spacing: 0; text-transform: none }
.lanes { max-height: none; padding: 0; border: 0; background: none; overflow: visible }
.lane { position: relative; padding-right: calc(100cqw - var(--names)) }
.lane[aria-selected="true"] { background: var(--secondary) }
.name { display: block; overflow: hidden; text-overflow: ellipsis; white-space: nowrap }
.kind-room .name { font: 700 1.05rem var(--font-heading) }
.kind-station .name { color: var(--muted-foreground); font-weight: 600 }

.uses { position: absolute; inset: 0 var(--last) 0 var(--names) }

.use {
  position: absolute;
  inset-block: 0.2rem;
  display: flex;
  gap: 1px;
  align-items: center;
  justify-content: end;
  padding-right: 1px;
  border-radius: 1rem;
  background: color-mix(in oklab, var(--fill) 22%, transparent);
}

.pin {
  z-index: 1;
  display: grid;
  flex: none;
  place-items: center;
  width: 1.25rem;
  height: 1.25rem;
  border-radius: 50%;
  background: var(--fill);
  color: var(--card);
}

.pin :global(svg) { width: 0.8rem; height: 0.8rem; stroke-width: 2.4 }
.pin.done { background: var(--card); color: var(--fill); box-shadow: inset 0 0 0 1px var(--fill) }
.pin.unassigned { background: var(--destructive-fill); color: var(--destructive-foreground); outline: 2px solid var(--destructive-fill); outline-offset: 1px }
.pin.let-go { background: var(--muted-foreground) }

.closer {
  position: absolute;
  top: 50%;
  right: 0;
  width: var(--last);
  padding-left: 0.75rem;
  overflow: hidden;
  translate: 0 -50%;
  font-size: 0.85rem;
  text-overflow: ellipsis;
  white-space: nowrap;
}

/* A long name gives way to the time. */
.staffed { display: flex; gap: 0.3rem; align-items: baseline }
.staffed > :global(.tenant-name) { overflow: hidden; text-overflow: ellipsis }

@media (max-width: 40rem) {
  .closer { padding: 0 }
  .name { font-size: 0.8rem }
}
