.tour { border-color: transparent; background: light-dark(#fff1cf, #3a2e10); }
.tour h3 { margin: 0; color: light-dark(#7a5200, #ffc24b); }
button { align-self: start; margin-top: 0.2rem; border-color: transparent; background: #ffc24b; color: #2b1d00; }
button:hover { background: #ffb31f; }

@media (max-width: 70rem) {
  .tour { order: -1; }
}
