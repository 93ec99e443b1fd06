@import "stet/look";

@palette { color: #0f766e; gray: warm }

/* Each color means one thing, wherever it's used. */
:root {
  --font-heading: "Iowan Old Style", "Palatino Linotype", Charter, Georgia, serif;
  --assigned: light-dark(#14998a, #4fd8c0);
  --unassigned: light-dark(#7f93b8, #8fa5cc);
  --filtered: light-dark(#57534e, #d6d3d1);
  --dependent: light-dark(#7a3fc4, #cfaaff);
  --trace: light-dark(#be2552, #ff8fab);
  --drift: 0.9s cubic-bezier(0.5, 0, 0.2, 1);
}

@media (prefers-reduced-motion: reduce) {
  :root { --drift: 0s; }
}

.page { display: grid; grid-template-columns: minmax(0, 1fr); gap: 1.1rem; max-width: 100rem; margin-inline: auto; padding: 1.25rem clamp(0.75rem, 2vw, 2rem) 3rem; }
.masthead { display: flex; flex-wrap: wrap; align-items: start; justify-content: space-between; gap: 0.75rem 2rem; }
.masthead h1 { margin: 0; font-size: clamp(1.5rem, 3vw, 2rem); font-weight: 500; }
.masthead p { margin: 0.2rem 0 0; color: var(--muted-foreground); }

.bench { display: grid; grid-template-columns: minmax(0, 1fr) 23rem; align-items: start; gap: 1.5rem; }
.bench [role="tablist"] { overflow-x: auto; }
.bench [role="tabpanel"] { margin: 0; padding: 0.75rem 0 0; }

@media (max-width: 60rem) {
  .bench { grid-template-columns: minmax(0, 1fr); }
}

.italic { font-style: italic; }
.common { font-size: 0.88em; }
.dependent { color: var(--dependent); }
.trace { color: var(--trace); }
.caveat { display: flex; gap: 0.35rem; margin: 0; font-size: 0.85rem; }
.caveat svg { flex: none; width: 0.95rem; height: 0.95rem; margin-top: 0.15rem; }
