/* Its height is fixed, so that a new verdict doesn't move the castle in the middle of a drag. */
.verdict { flex: 1; height: 2.5em; align-content: center; margin: 0; line-height: 1.2; color: #a5e6a0 }
.refused { color: #ff9aa4 }

.bumps { display: flex; justify-content: space-between; align-items: start }
.stepper { display: flex; align-items: center; gap: 0.4em; white-space: nowrap }
.lock-tools { display: flex; gap: inherit }
.west { color: var(--pip) }
.east { color: var(--bruno) }

label { display: flex; align-items: center; gap: 0.5rem; white-space: nowrap }
input { width: 6.5rem; accent-color: var(--gold) }
select { width: auto; background-color: var(--panel) }

@media (max-width: 760px) {
  .stepper, .verdict { font-size: 0.85rem }
}
