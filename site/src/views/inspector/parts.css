.sample-bars { display: grid; grid-template-columns: fit-content(40%) 1fr auto; gap: 0.15rem 0.6rem; margin: 0; padding: 0; font-size: 0.85rem; }
.sample-bars li { display: grid; grid-column: 1 / -1; grid-template-columns: subgrid; align-items: center; margin: 0; }
.sample-bars .number { text-align: end; }
.bar { min-width: 2px; height: 0.45rem; border-radius: 1rem; background: var(--assigned); }
.trace .bar { background: var(--trace); }
.more { font-size: 0.85rem; }
small { color: inherit; }
