header p { margin-top: 0.25rem }

/* The rack leaves room for the buttons on a phone's screen. */
.board { width: min(100%, max(15rem, 100svh - 21rem)); margin-inline: auto }

.pad { display: grid; grid-template-columns: 1fr 1fr auto; gap: 0.6rem }
.remaining { grid-column: 1 / -1; font: 600 1.25rem var(--font-heading); white-space: nowrap }
.pad footer { display: flex; grid-column: 1 / -1 }

/* Quick taps add balls, and don't zoom. */
.pad button { min-height: 3.25rem; touch-action: manipulation }
.gold, .blue { border: 0; font-size: 1.15rem; font-weight: 700 }
.gold { background: var(--gold); color: #3a2404 }
.blue { background: var(--blue); color: white }
.pad button:active { scale: 0.97 }
.pad [aria-disabled="true"] { opacity: 0.4; cursor: default }

.result { display: grid; gap: 1rem }
.result button { min-height: 3rem }

@media (min-width: 48rem) {
  #studio { display: grid; grid-template: auto auto 1fr / 1fr 1.1fr; align-items: start; column-gap: 2rem }
  .board { grid-area: 1 / 1 / -1; width: min(100%, max(20rem, 100svh - 10rem)) }
}
