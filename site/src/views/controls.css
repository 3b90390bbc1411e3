/* The tools keep the top right corner, so that they stay under the pointer as shapes are added. */
.toolbar { display: flex; flex-wrap: wrap-reverse; align-items: center; gap: 0.5rem 1rem }
.shapes, .tools { display: flex; flex-wrap: wrap; align-items: center; gap: 0.3rem }
.tools { justify-content: end; min-height: calc(2.75rem + 8px); margin-inline-start: auto }

.shapes button { padding: 2px; border: 2px solid transparent; border-radius: var(--radius); background: #2b3345 }
.shapes button:hover { background: #394560 }
.shapes button[aria-pressed="true"] { border-color: var(--primary); background: #394560 }

.sliders { display: grid; grid-template-columns: repeat(auto-fit, minmax(8.5rem, 1fr)); gap: 0.6rem 1.5rem }
.slider { display: grid; grid-template-columns: auto 1fr; align-content: start; gap: 0.15rem }
.slider input, .slider small { grid-column: 1 / -1; width: 100%; margin: 0 }
.slider input { height: 1.6rem }
.slider small { color: var(--muted-foreground); font-size: 0.78rem }
.reading { color: var(--primary-text); font-variant-numeric: tabular-nums; text-align: end }
.idle strong, .idle .reading { color: var(--muted-foreground) }

@media (max-width: 44rem) {
  .slider small { display: none }
}
