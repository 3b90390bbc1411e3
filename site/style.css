@import "stet/look";

@palette { color: #f5b632; gray: cool }

:root {
  --font-heading: "Iowan Old Style", Palatino, Georgia, serif;
  --paper: #f6efe0;
  --slit: #ff5a4d;
}

main {
  display: grid;
  grid-template-columns: minmax(0, 1fr);
  gap: 0.9rem;

  /* The stage is as large as the window's height allows, with the sliders still in sight. */
  max-width: clamp(62rem, 275vh - 53rem, 100rem);
  margin: 0 auto;
  padding: 1rem clamp(0.75rem, 3vw, 2rem);
}

/* A photograph is a sheet of paper, with canvases laid over it. */
.paper { position: relative; aspect-ratio: 400 / 240; overflow: hidden; border-radius: 4px; background: var(--paper) }
.paper canvas { position: absolute; inset: 0; width: 100%; height: 100% }

canvas.track { display: block; width: 100%; height: auto; border-radius: 4px }
.paper .selection { filter: drop-shadow(0 0 1px #000) }
.paper .corner { position: absolute; top: 0.5rem; right: 0.5rem; background: var(--card) }

.top-bar { display: flex; flex-wrap: wrap; align-items: center; gap: 0.5rem 1.25rem }
.top-bar hgroup { flex: 1 1 11rem }
.top-bar h1 { font-size: 1.7rem }
.top-bar p { margin: 0 }

main > h2, main > section > h2, main > section > header > h2 { font-size: 1.6rem }

/* A name may be one long word, and may have marks that pile up over other things. */
.name, dialog h2 { min-width: 0; overflow: clip; overflow-clip-margin: 0.25rem; overflow-wrap: anywhere; white-space: pre-wrap }

.cards {
  display: grid;
  grid-template-columns: repeat(auto-fill, minmax(min(15rem, 40vw), 1fr));
  gap: 1rem;
  margin: 0 0 2rem;
  padding: 0;
  list-style: none;
}

.cards a {
  display: flex;
  flex-wrap: wrap;
  align-content: start;
  align-items: baseline;
  justify-content: space-between;
  gap: 0.5rem;
  height: 100%;
  padding: 0.5rem;
  border: 1px solid var(--border);
  border-radius: var(--radius);
  background: var(--card);
  color: inherit;
  text-decoration: none;
}

.cards a:hover { border-color: var(--primary) }
.cards li { margin: 0 }
.cards .paper { width: 100% }
.cards small { color: var(--muted-foreground) }
.cards .won { padding: 0 0.5rem; border-radius: 1rem; background: var(--medal); color: #221a08; font-weight: 600 }

.panel {
  display: grid;
  gap: 0.9rem;
  padding: 0.9rem;
  border: 1px solid var(--border);
  border-radius: var(--radius);
  background: var(--card);
}

canvas.shape { display: block; width: 2.75rem; height: 2.75rem }

.bronze { --medal: #d9925a }
.silver { --medal: #cfd6e0 }
.gold { --medal: #ffcf3f }

.announcement { position: absolute; inset: 0; display: grid; pointer-events: none }
.result { display: grid; place-content: center; justify-items: center; gap: 0.7rem; padding: 0.75rem; background: #151a28e0; text-align: center; pointer-events: auto }
.result h2 { font: 700 1.9rem/1.1 var(--font-heading) }
.result :is(h2, p) { margin: 0 }
.result .row { justify-content: center }

/* On a small track the verdict is set smaller, so that it stays within it. */
@container (max-width: 24rem) {
  .result { gap: 0.4rem; padding: 0.4rem; font-size: 0.85rem }
  .result h2 { font-size: 1.3rem }
  .result .row { --gap: 0.4rem }
  .result :is(button, .button) { padding-inline: 0.5rem; font-size: 0.8rem }
}

/* A sideways phone's track only has room for the words. */
@container (max-width: 16.5rem) {
  .result :is(.medal, svg) { display: none }
  .result .row button { padding-inline: 0.25rem }
}

.race-button { min-width: 9.5rem }

/* The note takes the same room when it's empty, so that a hint moves no button or slider. */
.hint-note { width: 15rem; margin-inline-end: 0.5rem; color: var(--primary-text); line-height: 1.2; text-align: end }

@media (max-width: 44rem) {
  .top-bar { gap: 0.5rem 0.75rem }
  .top-bar > .ghost { padding-inline: 0 }
  .top-bar p { font-size: 0.85rem }
  .hint-note { order: 1; width: 100%; height: 1.2em; contain: inline-size }
}
