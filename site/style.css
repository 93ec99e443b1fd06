@import "stet/look";

@palette { color: #0f766e; gray: warm }

/* Each color means one thing, wherever it's used. */
:root {
  --font-heading: "Iowan Old Style", "Palatino Linotype", Charter, Georgia, serif;
  --assigned: light-dark(#14998a, #4fd8c0);
  --unassigned: light-dark(#7f93b8, #8fa5cc);
  --filtered: light-dark(#57534e, #d6d3d1);
  --dependent: light-dark(#7a3fc4, #cfaaff);
  --trace: light-dark(#be2552, #ff8fab);
  --possible-trace: light-dark(#a14a07, #fdba74);
  --newcomer: light-dark(#437008, #c4f25c);
  --drift: 0.9s cubic-bezier(0.5, 0, 0.2, 1);
  scroll-padding-bottom: 7rem;
}

@media (prefers-reduced-motion: reduce) {
  :root { --drift: 0s; }
}

.page { display: grid; grid-template-columns: minmax(0, 1fr); gap: 1.1rem; max-width: 100rem; margin-inline: auto; padding: 1.25rem clamp(0.75rem, 2vw, 2rem) 0.75rem; }
.masthead { display: flex; flex-wrap: wrap; align-items: start; justify-content: space-between; gap: 0.75rem 2rem; }
.masthead h1 { margin: 0; font-size: clamp(1.5rem, 3vw, 2rem); font-weight: 500; }
.masthead p { margin: 0.2rem 0 0; color: var(--muted-foreground); }

.bench { display: grid; grid-template-columns: minmax(0, 1fr) clamp(20rem, 26vw, 23rem); align-items: start; gap: 1.5rem; }
.bench [role="tablist"] { overflow-x: auto; }
.bench [role="tabpanel"] { margin: 0; padding: 0.75rem 0 0; }

.bench > aside { position: sticky; top: 0.75rem; display: grid; grid-template-columns: minmax(0, 1fr); gap: 0.75rem; max-height: calc(100dvh - 1.5rem); overflow-y: auto; scrollbar-width: thin; outline: none; }

.panel { position: relative; display: flex; flex-direction: column; gap: 0.45rem; padding: 0.9rem 1rem; border: 1px solid var(--border); border-radius: 0.85rem; background: var(--card); overflow-wrap: anywhere; }
.panel :is(h2, h3, p) { margin: 0; }
.panel h2 { font: 500 1.25rem/1.25 var(--font-heading); }
.panel h2 .common { font: 0.9rem var(--font-sans); }
.panel h3 { margin-top: 0.5rem; color: var(--muted-foreground); font: 600 0.8rem/1.3 var(--font-sans); letter-spacing: 0; }
.panel > .link { align-self: start; font-size: 0.85rem; }
.inspector { border-color: var(--assigned); outline: none; }
.inspector .close { position: absolute; top: 0.5rem; right: 0.5rem; }
.lineage { display: block; padding-inline-end: 1.75rem; color: var(--muted-foreground); font-size: 0.8rem; }

.lines { margin: 0; padding: 0; list-style: none; }
.lines > li { display: flex; align-items: center; gap: 0.6rem; margin: 0; padding: 0.35rem 0; }
.lines > li + li { border-top: 1px solid var(--border); }
.lines > li > div { flex: 1; min-width: 0; }
.lines > li > :not(div) { flex: none; }
button.quiet { display: inline; color: inherit; font: inherit; text-align: start; text-decoration: none; white-space: normal; }
button.quiet:hover { text-decoration: underline; }

/* With no room beside the tree, the inspector rises from the bottom of the window. */
@media (max-width: 70rem) {
  .bench { grid-template-columns: minmax(0, 1fr); gap: 0.75rem; }
  .bench > aside { display: contents; }
  .inspector { position: fixed; inset: auto 0 0; z-index: 5; max-height: 48dvh; overflow-y: auto; border-radius: 1rem 1rem 0 0; box-shadow: 0 -0.5rem 2rem #0005; }
  :root:has(.inspector) { scroll-padding-bottom: 52dvh; }
  .page:has(.inspector) { padding-bottom: 50dvh; }
}

.intro { margin: 0 0 0.6rem; }
.italic { font-style: italic; }
.common { font-size: 0.88em; }
.dependent { color: var(--dependent); }
.struck .latin { color: var(--dependent); text-decoration: line-through; }
.trace { color: var(--trace); }
.possible-trace { color: var(--possible-trace); }
.newcomer { color: var(--newcomer); }
.caveat { display: flex; gap: 0.35rem; margin: 0; font-size: 0.85rem; }
.caveat svg { flex: none; width: 0.95rem; height: 0.95rem; margin-top: 0.15rem; }

/* The sidebar is where the next click goes, so notices keep to the other side. */
.toasts { --toasts-inset: auto auto 3.25rem 1rem; }

@media (max-width: 70rem) {
  .toasts { --toasts-inset: 0.5rem auto auto 0.75rem; }
}
