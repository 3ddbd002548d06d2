.sheet { width: auto; margin-inline: 0; padding: 0.25rem 1rem; border: 1px solid var(--border); border-radius: 14px; background: var(--background); box-shadow: var(--shadow) }
.thing { display: grid; line-height: 1.3 }
.thing small { min-width: 9rem; white-space: normal; color: var(--muted-foreground); font-weight: 400 }
.use-bar { display: flex; gap: 2px; width: 100%; min-width: 8vw; height: 0.7rem; overflow: hidden; border-radius: 1rem }
.use-bar span { background: var(--fill) }
