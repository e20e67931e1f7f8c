.play { display: grid; gap: clamp(0.6rem, 2vw, 1.25rem) }

@media (min-width: 56rem) {
  .play { grid-template-columns: 1fr 1.1fr }
}
