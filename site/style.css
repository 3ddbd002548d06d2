@import "stet/look";

@palette { color: #17615a; gray: warm }

:root {
  --radius: 10px;
  --font-heading: "Iowan Old Style", Charter, Georgia, "Liberation Serif", serif;
  --paper: light-dark(#f7f3ea, #161513);
  --shadow: 0 1px 2px rgb(60 40 10 / 6%), 0 6px 18px -8px rgb(60 40 10 / 14%);
}

body { background: var(--paper) }
main.flow { max-width: 84rem }

@media (min-width: 64rem) {
  .shell > header { padding-inline: max(2.5rem, 50vw - 39.5rem) }
}

h1 { font-size: 2rem; letter-spacing: -0.01em }
time { font-variant-numeric: tabular-nums }

.brand { white-space: nowrap; font-family: var(--font-heading); font-size: 1.15rem }
.history { --gap: 0 }

nav a { position: relative }

.count {
  min-width: 1.15rem;
  padding: 0 0.3rem;
  border-radius: 1rem;
  background: var(--destructive-fill);
  color: var(--destructive-foreground);
  font-size: 0.7rem;
  font-weight: 700;
  line-height: 1.15rem;
  text-align: center;
}

/* Each tenant has a hue. None is red, which is kept for what's unassigned. */
.tenant-0 { --hue: 66 }
.tenant-1 { --hue: 160 }
.tenant-2 { --hue: 330 }
.tenant-3 { --hue: 225 }
.tenant-4 { --hue: 285 }
.tenant-5 { --hue: 120 }
.tenant-6 { --hue: 195 }
.tenant-7 { --hue: 255 }

[class*="tenant-"] {
  --tint: light-dark(oklch(0.94 0.042 var(--hue)), oklch(0.33 0.055 var(--hue)));
  --fill: light-dark(oklch(0.56 0.125 var(--hue)), oklch(0.74 0.12 var(--hue)));
  --ink: light-dark(oklch(0.38 0.09 var(--hue)), oklch(0.9 0.06 var(--hue)));
}

.mark { flex: none; background: var(--fill) !important; color: var(--card) !important }

.tenant-name::before {
  content: "";
  display: inline-block;
  width: 0.6em;
  height: 0.6em;
  margin-inline-end: 0.45em;
  border-radius: 50%;
  background: var(--fill);
}

.occasion {
  display: inline-flex;
  gap: 0.3em;
  align-items: center;
  color: var(--muted-foreground);
  font-size: 0.75rem;
  font-weight: 500;
  white-space: nowrap;
}

.occasion svg { width: 1.1em; height: 1.1em }
.occasion-allergen { color: var(--warning) }
.occasion-deep { color: var(--primary-text) }

.panel {
  padding: 1.25rem;
  border: 1px solid var(--border);
  border-radius: 14px;
  background: var(--card);
  box-shadow: var(--shadow);
}

.controls { justify-content: end }
.wide-dialog { width: min(48rem, 100vw - 1rem); max-width: none }

.section-head { display: flex; flex-wrap: wrap; gap: 0.5rem 1rem; align-items: end; justify-content: space-between }
.section-head h2 { font: 700 1.4rem var(--font-heading) }
.section-head p { max-width: 46rem }
main.flow > section { padding-top: 0; border: 0 }

.nothing {
  display: grid;
  gap: 0.6rem;
  justify-items: center;
  padding: 3.5rem 1.5rem;
  border: 2px dashed var(--border);
  border-radius: 14px;
  text-align: center;
}

.nothing > svg { width: 2.5rem; height: 2.5rem; color: var(--muted-foreground) }
.nothing p { max-width: 32rem; color: var(--muted-foreground) }

/* On a tablet the six screens need the room that the name has. */
@media (48rem <= width < 68rem) {
  .brand span { display: none }
  .shell > header { padding-inline: 1rem }
}

@media (max-width: 40rem) {
  h1 { font-size: 1.6rem }
  .count { position: absolute; top: 0.1rem; left: 55% }
  .panel { padding: 0.85rem }
  .controls, .controls > button { width: 100% }
}

@media print {
  body { background: none }
  .screen-only, .history { display: none }
}
