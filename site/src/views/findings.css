.findings { display: grid; align-content: start; gap: 1rem }
.findings p, .findings ul { font-size: 0.95rem }
.verdict, .bets { display: grid; gap: 0.35rem }
ul { margin: 0 }

.counts { display: grid; grid-template-columns: repeat(auto-fit, minmax(min(16rem, 100%), 1fr)); align-items: center; gap: 0.75rem 1rem }
