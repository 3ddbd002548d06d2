form { max-width: none }
.fields { display: flex; flex-wrap: wrap; gap: 0.75rem }
.fields :global(label) { flex: 1 1 5.25rem; min-width: 0 }
.fields .long { flex: 2 1 9rem }
.fields .long:last-child { flex: 1 1 11rem }
.fields :global(:is(input, select)) { width: 100%; min-width: 0 }

footer { flex-wrap: wrap; align-items: center }
.outlook { flex: 1 1 16rem; margin: 0; font-weight: 500 }
