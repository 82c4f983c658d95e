/* Its height is fixed, so that a new verdict doesn't move the castle in the middle of a drag. */
.verdict { flex: 1; height: 2.5em; align-content: center; margin: 0; line-height: 1.2; color: #a5e6a0 }
.refused { color: #ff9aa4 }

/* Short of room, a stepper's words take two lines, and then each stepper takes its own row. */
.bumps { display: flex; flex-wrap: wrap; justify-content: space-between; align-content: start; gap: 0.3rem }
.stepper { display: flex; flex: 1 0 min-content; max-width: max-content; align-items: center; gap: 0.4em }
.stepper button { flex: none }
.lock-tools { display: flex; flex-wrap: wrap; justify-content: center; gap: inherit }
.west { color: var(--pip) }
.east { color: var(--bruno) }

label { display: flex; align-items: center; gap: 0.5rem; white-space: nowrap }
input { width: 6.5rem; accent-color: var(--gold) }
select { width: auto; background-color: var(--panel) }

@media (max-width: 760px) {
  .stepper, .verdict { font-size: 0.85rem }
}
