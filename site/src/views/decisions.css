.reason { width: 100%; height: 1.8rem; min-height: 0; padding: 0; border-width: 0 0 1px; border-style: dashed; border-radius: 0; background: none; box-shadow: none; font-size: 0.85rem; }
b { font-weight: 600; }
.lines > .checklist { align-items: start; gap: 0.2rem; }
