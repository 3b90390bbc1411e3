/* The tools keep the top right corner, so that they stay under the pointer as shapes are added. */
.toolbar { display: flex; flex-wrap: wrap-reverse; align-items: center; gap: 0.5rem 1rem }
.shapes, .tools { display: flex; flex-wrap: wrap; align-items: center; gap: 0.3rem }
.tools { justify-content: end; min-height: calc(2.75rem + 8px); margin-inline-start: auto }
select { width: auto }

/* Undo and Redo go onto a new row together. */
.history { display: flex; gap: inherit }

/* The shapes' colors were chosen to show on paper, and coal is lost on anything dark. */
.shapes button { padding: 1px; border: 3px solid transparent; border-radius: var(--radius); background: #d3ccbe padding-box }
.shapes button:hover { background-color: var(--paper) }
.shapes button[aria-pressed="true"] { border-color: var(--primary); background-color: var(--paper); box-shadow: inset 0 0 0 1px var(--card) }

.sliders { display: grid; grid-template-columns: repeat(auto-fit, minmax(8.5rem, 1fr)); gap: 0.6rem 1.5rem }
.slider { display: grid; grid-template-columns: auto 1fr; align-content: start; gap: 0.15rem }
.slider :global(input), .slider small { grid-column: 1 / -1; width: 100%; margin: 0 }
.slider :global(input) { height: 1.6rem }
.slider small { color: var(--muted-foreground); font-size: 0.78rem }
.reading { color: var(--primary-text); font-variant-numeric: tabular-nums; text-align: end }
.idle strong, .idle .reading { color: var(--muted-foreground) }

@media (max-width: 44rem) {
  .slider small { display: none }
}
