form { max-width: none }
.fields { display: flex; flex-wrap: wrap; gap: 0.75rem }
.fields :global(label) { flex: 1 1 5.25rem; min-width: 0 }
.fields .long { flex: 2 1 9rem }
.fields .long:last-child { flex: 1 1 11rem }
.fields :global(:is(input, select)) { width: 100%; min-width: 0 }

/* The forecast and the buttons stay in view while a long outline scrolls. */
footer {
  position: sticky;
  bottom: -1.5rem;
  flex-wrap: wrap;
  align-items: center;
  margin-bottom: -1rem;
  padding-bottom: 1rem;
  background: var(--popover);
}

.outlook { flex: 1 1 16rem; margin: 0; font-weight: 500 }
