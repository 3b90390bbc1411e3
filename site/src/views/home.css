.masthead { display: flex; flex-wrap: wrap; align-items: end; justify-content: space-between; gap: 1rem; margin: 0.75rem 0 }
h1 { font-size: clamp(2rem, 5vw, 3.25rem); line-height: 1.1 }
h1 em { color: var(--primary-text) }
.masthead p { max-width: 50rem; margin-top: 0.5rem; font-size: 1.05rem }
