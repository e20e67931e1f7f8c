.play { display: grid; gap: clamp(0.6rem, 2vw, 1.25rem) }

.moves { display: flex; gap: 0.5rem; margin-left: auto; outline: none }

footer { display: flex; grid-column: 1 / -1; flex-wrap: wrap; align-items: center; justify-content: center; gap: 0.75rem 2rem }

@media (min-width: 44rem) {
  .play { grid-template-columns: 1fr 1.1fr }
}
