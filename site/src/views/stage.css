/* The columns are in the ratio of the two canvases' widths, so their heights are equal. */
.stage { display: grid; grid-template-columns: minmax(0, 400fr) minmax(0, 280fr); gap: 0 1rem }
figure { margin: 0; display: block }

figcaption {
  display: flex;
  justify-content: space-between;
  gap: 0.5rem;
  margin: 0 0 0.35rem;
  color: var(--muted-foreground);
  font-size: 0.85rem;
  white-space: nowrap;
}

figcaption strong { color: var(--foreground) }
.clock { color: var(--primary-text); font-family: ui-monospace, monospace }
.cursor { position: absolute; inset-block: 0; width: 1px; background: var(--slit); pointer-events: none }
.arena { position: relative; container-type: inline-size }
.slit-note { margin: 0.5rem 0 0; color: var(--muted-foreground); font-size: 0.8rem; text-align: center }

.ruler { position: relative; height: 2.3rem }

.ruler span {
  position: absolute;
  bottom: 0;
  translate: -50%;
  color: var(--muted-foreground);
  font: 0.7rem ui-monospace, monospace;
  pointer-events: none;
}

/* The slider overhangs by half its thumb, so that the thumb's point is under its column. */
.ruler :global(input) {
  appearance: none;
  display: block;
  width: calc(100% + 16px);
  max-width: none;
  height: 1.5rem;
  min-height: 0;
  margin: 0 -8px;
  padding: 0;
  border: 0;
  background: repeating-linear-gradient(90deg, #ffffff40 0 1px, #0000 1px 2.5%) 8px 4px / calc(100% - 16px) 7px no-repeat;
  cursor: ew-resize;
}

.ruler :global(input)::-webkit-slider-runnable-track { height: 18px; background: none }
.ruler :global(input)::-moz-range-track { background: none }

.ruler :global(input)::-webkit-slider-thumb {
  appearance: none;
  width: 16px;
  height: 18px;
  margin: 0;
  border: 0;
  border-radius: 0;
  background: var(--primary);
  clip-path: polygon(50% 0, 100% 45%, 100% 100%, 0 100%, 0 45%);
}

.ruler :global(input)::-moz-range-thumb { width: 16px; height: 16px; border: 0; background: var(--primary) }

/* They're stacked on an upright phone, and on any screen that's too narrow for both. */
@media (max-width: 44rem) and (orientation: portrait), (width < 568px) {
  .stage { display: contents }
}

/* A finger on the photograph doesn't scroll, so it gets at most four fifths of a screen's height. */
@media (orientation: landscape) {
  .stage { justify-self: center; width: min(100%, 80svh * 680 / 240 + 1rem) }
}

/* If there's the height, the photograph stays in sight as the page is scrolled to the sliders. */
@media (max-width: 44rem) and (max-aspect-ratio: 2 / 3) {
  .pinned figure:first-child { position: sticky; top: 0; z-index: 1; background: var(--background) }
  :global(:root):has(.pinned) { scroll-padding-top: calc(60vw + 4rem) }
}
