.alert { display: flex; flex-wrap: wrap; align-items: center; gap: 0.5rem 1.5rem; margin: 0; }
p { flex: 1 1 18rem; min-width: 0; margin: 0; overflow-wrap: anywhere; }
