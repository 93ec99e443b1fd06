.checklist { width: min(38rem, 100vw - 2rem); max-width: none; }
form { max-width: none; }
h2, hgroup p { margin: 0; }
h2 { font: 500 1.5rem var(--font-heading); }
.names, .groups { display: grid; grid-template-columns: minmax(0, 1fr); gap: 0.4rem; }
.names { --code-min-height: min(12rem, 25dvh); --code-max-height: min(12rem, 25dvh); }
