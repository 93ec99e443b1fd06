.data { width: min(84rem, 100vw - 2rem); max-width: none; --code-min-height: min(22rem, 40dvh); --code-max-height: min(22rem, 40dvh); }
header { display: flex; flex-wrap: wrap; align-items: center; justify-content: space-between; gap: 0.5rem; }
h2, hgroup p { margin: 0; }
h2 { font: 500 1.5rem var(--font-heading); }
form { max-width: none; }
.parts { display: grid; grid-template-columns: repeat(auto-fit, minmax(min(20rem, 100%), 1fr)); gap: 0.4rem 1.25rem; }
.keep { margin-inline-end: 1rem; }
