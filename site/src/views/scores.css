.score { display: grid; grid-template-columns: 1fr auto; align-items: baseline; gap: 0.2rem; width: 16rem; white-space: nowrap }
.score small { color: var(--muted-foreground) }
.overlap { font-size: 1.4rem; font-variant-numeric: tabular-nums }

.bar { position: relative; grid-column: 1 / -1; height: 6px; border-radius: 3px; background: #ffffff22 }
.filled { height: 100%; border-radius: inherit; background: var(--medal, #7f93bd); transition: width 0.15s }

.bar i {
  position: absolute;
  top: -4px;
  width: 14px;
  height: 14px;
  translate: -50%;
  border: 2px solid var(--background);
  border-radius: 50%;
  background: var(--medal);
}

.medal { display: grid; place-items: center; width: 4rem; height: 4rem; border-radius: 50%; background: var(--medal); color: #221a08 }
.medal :global(svg) { width: 2.2rem; height: 2.2rem }

@container (max-width: 24rem) {
  .medal { width: 2.5rem; height: 2.5rem }
  .medal :global(svg) { width: 1.5rem; height: 1.5rem }
}

@media (max-width: 44rem) {
  .score { flex: 1 1 12rem; width: auto; font-size: 0.8rem }
  .overlap { font-size: 1.1rem }
}
