.outline { max-height: 72dvh; border: 1px solid var(--border); border-radius: 0.85rem; background: var(--card); }
.entry { display: inline-flex; align-items: baseline; gap: 0.6rem; }
.reads { color: var(--primary-text); font-weight: 600; }
