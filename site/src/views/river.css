/* The river is deep water in both themes, so that the beads glow. */
.river {
  --deep: #082a33;
  --water: #1b6474;
  --ink: #e4f4f2;
  --faint: #8db3b8;
  --species: #5ff0d2;
  --ambiguous: #ffc24b;
  --dependent: #d9b8ff;
  --trace: #ff9db5;
  --newcomer: #c4f25c;
  margin: 0;
  overflow: clip;
  border-radius: 1rem;
  background: radial-gradient(90% 70% at 0% 45%, #0d3c48, var(--deep));
  color: var(--ink);
  print-color-adjust: exact;
}

/* A tree that's too wide shows its species first, and scrolls sideways to go upstream. */
.banks { overflow-x: auto; direction: rtl; }
.banks > svg { display: block; width: 100%; direction: ltr; font-size: 13px; user-select: none; }
text { fill: var(--ink); }

.zoomed { margin: 0; padding: 0.75rem 1rem 0; }
.swipe { display: none; margin: 0; padding: 0.6rem 1rem 0; color: var(--faint); font-size: 0.8rem; }
.zoomed button { color: var(--species); }

.headings text { fill: var(--faint); font-size: 10px; letter-spacing: 0.12em; text-transform: uppercase; }
.headings line { stroke: #ffffff0d; }

.channel { fill: none; stroke: var(--water); stroke-linecap: round; transition: d var(--drift), stroke-width var(--drift), stroke var(--drift); }
.channel.dry { stroke: #3d7480; }
.channel.excluded { stroke: #8f76b3; }
.channel.dotted { stroke-dasharray: 1 5; }

.trail { fill: none; stroke: var(--ambiguous); stroke-width: 2; stroke-linecap: round; }
.trail.dotted { stroke-dasharray: 2 6; animation: flow 0.8s linear 4; }
.station.lit:not(.fork) :is(.name, .note, .joint) { fill: var(--ambiguous); }

@keyframes flow {
  from { stroke-dashoffset: 16; }
}

[role="button"] { cursor: pointer; outline: none; }
.plate { fill: transparent; }
.wet:not(.fork) .plate { fill: #ffffff08; }
.tray .plate { fill: #ffffff0a; stroke: #ffffff1f; }
.banks [role="button"]:hover .plate { fill: #ffffff17; }
.banks [role="button"][aria-pressed="true"] .plate { fill: #ffffff26; }
[role="button"]:focus-visible .plate { stroke: white; stroke-width: 2; }

.station { transition: transform var(--drift); }
.joint { fill: var(--faint); }
.name, .note { fill: var(--faint); }
.note { font-size: 11.5px; }
.count { font-weight: 600; font-variant-numeric: tabular-nums; }
.wet .name { fill: var(--ink); }
.wet .count { fill: var(--species); }
.ambiguous .name, .ambiguous .count { fill: var(--ambiguous); }
.excluded .name { fill: var(--dependent); text-decoration: line-through; }
.fork text { paint-order: stroke; stroke: var(--deep); stroke-width: 3.5; stroke-linejoin: round; font-size: 12px; }

.bead { fill: currentColor; stroke: var(--deep); cursor: pointer; filter: drop-shadow(0 0 4px currentColor); transition: transform var(--drift), r var(--drift), color var(--drift); animation: drift-in 1.4s cubic-bezier(0.3, 0, 0.1, 1); }
.bead.species, .dot.species { color: var(--species); }
.bead.ambiguous, .dot.ambiguous { color: var(--ambiguous); }
.bead.unassigned { color: #a3b8de; filter: none; }
.bead.filtered { color: #c9c5c0; filter: none; }
.bead.by-exclusion { stroke: #b57bff; stroke-width: 3; }
.bead:hover, .bead.selected { stroke: white; stroke-width: 2.5; }

@keyframes drift-in {
  from { transform: translate(0, 55%); opacity: 0; }
}

@media (prefers-reduced-motion: reduce) {
  .bead, .trail.dotted { animation: none; }
}

figcaption { position: sticky; bottom: 0; background: var(--deep); display: flex; flex-wrap: wrap; gap: 0.3rem 1.25rem; margin: 0; padding: 0.7rem 1rem; border-top: 1px solid #ffffff14; color: var(--faint); font-size: 0.8rem; }
figcaption span { display: inline-flex; align-items: center; gap: 0.35rem; }
.dot { width: 0.65rem; height: 0.65rem; border-radius: 50%; background: currentColor; }

@media (max-width: 48rem) {
  .swipe { display: block; }
  figcaption { position: static; }
}
