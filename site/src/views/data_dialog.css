.data { width: min(84rem, 100vw - 2rem); max-width: none; --code-min-height: min(22rem, 40dvh); --code-max-height: min(22rem, 40dvh); }
header, .heading { display: flex; flex-wrap: wrap; align-items: center; justify-content: space-between; gap: 0.5rem; }
h2, h3, hgroup p { margin: 0; }
h2 { font: 500 1.5rem var(--font-heading); }
h3 { font-size: 1rem; }
form { max-width: none; }
.parts { display: grid; grid-template-columns: repeat(auto-fit, minmax(min(20rem, 100%), 1fr)); gap: 0.4rem 1.25rem; }
.part { display: grid; grid-row: span 4; grid-template: subgrid / minmax(0, 1fr); align-items: start; }
.part.dropping { outline: 2px dashed var(--primary); outline-offset: 4px; }
.keep { margin-inline-end: 1rem; }
.empty { height: var(--code-min-height); border: 1px solid var(--border); border-radius: var(--radius); align-content: center; }
