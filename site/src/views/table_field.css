.part { display: grid; grid-row: span 4; grid-template: subgrid / minmax(0, 1fr); align-items: start; }
.part.dropping { outline: 2px dashed var(--primary); outline-offset: 4px; }
.heading { display: flex; flex-wrap: wrap; align-items: center; justify-content: space-between; gap: 0.5rem; }
h3 { margin: 0; font-size: 1rem; }
.empty { height: var(--code-min-height); border: 1px solid var(--border); border-radius: var(--radius); align-content: center; }
