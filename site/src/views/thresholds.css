.dial { display: grid; grid-template-columns: 1fr 4.5rem; align-items: center; gap: 0 0.75rem; }
p { grid-column: 1 / -1; font-size: 0.9rem; }
input { width: 100%; min-width: 0; height: 1.8rem; min-height: 0; padding-block: 0; text-align: end; }
