.balance { display: grid; gap: 0.6rem; }

dl { display: flex; flex-wrap: wrap; align-items: end; gap: 0.6rem 2.5rem; margin: 0; }
dt { display: flex; align-items: center; gap: 0.4rem; min-height: 1.75rem; color: var(--muted-foreground); font-size: 0.85rem; }
dd { display: flex; flex-wrap: wrap; align-items: baseline; gap: 0 0.5rem; margin: 0; }
b { font: 500 1.6rem/1.2 var(--font-heading); font-variant-numeric: lining-nums tabular-nums; }
small:not(.dependent, .trace, .newcomer) { color: var(--muted-foreground); }
select { min-height: 0; height: 1.75rem; max-width: 15rem; padding-block: 0; font-size: 0.85rem; }
.species-count { margin-inline-start: auto; }

.swatch { width: 0.6rem; height: 0.6rem; border-radius: 50%; }
.assigned { background: var(--assigned); }
.unassigned { background: var(--unassigned); }
.filtered { background: var(--filtered); }

.ledger-bar { display: flex; height: 0.5rem; min-width: 6rem; overflow: hidden; border-radius: 1rem; background: var(--muted); }
.ledger-bar span { transition: flex-grow var(--drift); }

@media (max-width: 60rem) {
  dl { gap: 0.4rem 1.25rem; }
  b { font-size: 1.25rem; }
  .total, .species-count { display: flex; flex-basis: 100%; align-items: center; justify-content: space-between; margin: 0; }
}
