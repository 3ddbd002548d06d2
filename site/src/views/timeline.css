.track { position: relative; height: 2.4rem }
.scale .track { height: 1.4rem }
.scale .track span { position: absolute; translate: -50%; color: var(--muted-foreground); font-size: 0.75rem }

.now {
  position: absolute;
  z-index: 1;
  top: 1.1rem;
  translate: -50%;
  border: 5px solid transparent;
  border-top: 7px solid var(--foreground);
}

.who { display: flex; gap: 0.55rem; align-items: center; min-width: 0; padding-right: 0.5rem; font-weight: 600 }
.who > :last-child { overflow: hidden; text-overflow: ellipsis; white-space: nowrap }
.who :global(.mark) { width: 1.65rem; height: 1.65rem; font-size: 0.65rem }
.load { color: var(--muted-foreground); font-size: 0.85rem }
.nobody { margin: 0; padding: 1rem 0; color: var(--muted-foreground); text-align: center }

.bar {
  position: absolute;
  inset-block: 0.3rem;
  display: flex;
  align-items: center;
  min-height: 0;
  padding: 0;
  border-radius: 7px;
  background: var(--fill);
  color: var(--card);
}

.hours { flex: 1; min-width: 0; padding-left: 0.45rem; overflow: hidden; font-size: 0.75rem; font-weight: 600; text-align: start; white-space: nowrap }

.cleanup {
  align-self: stretch;
  border-radius: 0 7px 7px 0;
  background: repeating-linear-gradient(-45deg, var(--tint) 0 2px, transparent 2px 5px);
}

/* A staff shift is all for cleaning, so it's hatched throughout, and faintly enough to read over. */
.bar.staff { background: repeating-linear-gradient(-45deg, color-mix(in srgb, var(--tint) 35%, transparent) 0 2px, transparent 2px 5px) var(--fill) }

/* A bar that's too short for its hours has them beside it, on the side with more room. */
.bar { container-type: inline-size; justify-content: end }

@container (max-width: 6.5rem) {
  .hours { position: absolute; left: 100%; padding: 0 0.4rem; color: var(--ink) }
  .late .hours { right: 100%; left: auto }
}

@media (max-width: 40rem) {
  .scale .track span:nth-child(even) { display: none }
}

.bar { cursor: grab; touch-action: pan-y; user-select: none }
.bar:hover { filter: brightness(1.08) }
.bar.held { box-shadow: 0 3px 10px rgb(0 0 0 / 30%); cursor: grabbing }
.bar::before, .bar::after { content: ""; position: absolute; inset-block: 0; width: min(9px, 25%); cursor: ew-resize }
.bar::before { left: 0 }
.bar::after { right: 0 }
