select { width: auto }
.size { display: flex; align-items: center; gap: 0.5rem; margin: 0 0.5rem }
.size :global(input) { width: 6rem }
