.checklist-notes { display: grid; grid-template-columns: minmax(0, 1fr); --code-max-height: 12rem; }
.link { justify-self: start; font-size: 0.85rem; }
