.masthead { display: flex; flex-wrap: wrap; align-items: end; justify-content: space-between; gap: 1rem; margin: 0.75rem 0 }
h1 { font-size: clamp(2rem, 5vw, 3.25rem); line-height: 1.1 }
h1 em { color: var(--primary-text) }
h2 { font-size: 1.6rem }
.masthead p { max-width: 50rem; margin-top: 0.5rem; font-size: 1.05rem }

.gallery {
  display: grid;
  grid-template-columns: repeat(auto-fill, minmax(min(15rem, 40vw), 1fr));
  gap: 1rem;
  margin: 0 0 2rem;
  padding: 0;
  list-style: none;
}

.gallery a {
  display: flex;
  flex-wrap: wrap;
  align-items: baseline;
  justify-content: space-between;
  gap: 0.5rem;
  height: 100%;
  padding: 0.5rem;
  border: 1px solid var(--border);
  border-radius: var(--radius);
  background: var(--card);
  color: inherit;
  text-decoration: none;
}

.gallery a:hover { border-color: var(--primary) }
.gallery li { margin: 0 }
.gallery .paper { width: 100% }
.gallery small { color: var(--muted-foreground) }
.gallery .won { padding: 0 0.5rem; border-radius: 1rem; background: var(--medal); color: #221a08; font-weight: 600 }
