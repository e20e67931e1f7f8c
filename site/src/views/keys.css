.key-hints { display: flex; gap: 0.9rem; margin-left: auto; font-size: 0.85rem }

@media (max-width: 70rem), (pointer: coarse) {
  .key-hints { display: none }
}
