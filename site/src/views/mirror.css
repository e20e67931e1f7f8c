header { display: flex; flex-wrap: wrap; align-items: start; justify-content: space-between; gap: 0.75rem }
header p { margin-top: 0.25rem }

.pair { display: grid; grid-template-columns: repeat(auto-fit, minmax(min(20rem, 100%), 1fr)); gap: 1rem }

.candidate {
  display: grid;
  grid-template-rows: auto auto auto 1fr;
  gap: 0.9rem;
  padding: clamp(0.5rem, 2vw, 1rem);
  border-radius: 16px;
  background: var(--background);
}
.candidate h3 { text-align: center }
.candidate button { justify-self: center }

.invitation { flex-flow: row wrap; align-items: center; justify-content: space-between; margin-top: 1rem }
