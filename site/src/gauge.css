.gauge { flex: 1; min-width: 0 }
p { margin: 0.2rem 0 0; font-size: 0.92rem; text-align: center; font-variant-numeric: tabular-nums; white-space: nowrap }

.tube {
  position: relative;
  height: 1.1rem;
  border: 1px solid var(--edge);
  border-radius: 1rem;
  background: linear-gradient(90deg, var(--pip), var(--panel) 35% 65%, var(--bruno));
}

.bubble { position: absolute; inset-block: 2px; width: 11%; translate: -50%; border-radius: 1rem; background: var(--paper) }
.taut .bubble { background: var(--alarm); outline: 2px solid var(--paper) }

.crosses { display: flex; justify-content: center; gap: 0.5rem; line-height: 1.1rem; font-weight: 700; color: #6468a8 }
.spent { color: var(--alarm) }

.padlocks { display: flex; justify-content: center; gap: 0.3rem; height: 1.1rem; color: var(--alarm) }
.padlocks span { display: flex; align-items: center }
.open { color: var(--open) }

/* Forced colors replace the page's own, so these use the system's, and differ in shape as well. */
@media (forced-colors: active) {
  .bubble { background: CanvasText }
  .taut .bubble { background: Highlight; outline: 2px solid CanvasText; outline-offset: 2px }
  .spent { forced-color-adjust: none; border-radius: 3px; background: CanvasText; color: Canvas; outline: 2px solid CanvasText }
}

/* Where there's little room, each reading takes two lines, whatever it says, so the chart stays put.
   This width leaves out 8rem for the locks' reading, if there is one (see .figures in style.css). */
@container figures (width < 24rem) {
  p { line-height: 1.2 }
  .muted { display: block }
  .dot { display: none }
  .tugs p { width: 12ch; white-space: normal }
  .locks p { width: 9.5ch; white-space: normal }
}
