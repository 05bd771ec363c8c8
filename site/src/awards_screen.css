.awards {
  display: grid;
  grid-template-columns: repeat(auto-fill, minmax(min(100%, 22rem), 1fr));
  gap: 1.25rem;
  padding: 0;
  list-style: none;
}

li { position: relative; display: flex; flex-direction: column; gap: 0.6rem }
li:hover { border-color: var(--primary) }
li h2 { font-size: 1.45rem }
li p { flex: 1 }
li a { color: inherit; text-decoration: none }

/* The title's link covers the whole card. */
li a::after { content: ""; position: absolute; inset: 0 }
