/* The shortlist is set like a book's title page. */
.shortlist {
  display: grid;
  justify-items: center;
  gap: 1.75rem;
  padding: 2.5rem 1.75rem;
  outline: 3px double color-mix(in srgb, var(--primary-text) 45%, transparent);
  outline-offset: -0.8rem;
  text-align: center;
}

ul { display: flex; flex-wrap: wrap; justify-content: center; gap: 2rem; width: 100%; padding: 0; list-style: none }
li { flex: 0 1 17.5rem; margin: 0 }
li :global(.story) { display: grid; gap: 0.2rem }
li :global(cite) { font-size: 1.55rem; line-height: 1.2; text-wrap: balance }
li :global(.author) { color: var(--foreground); font: italic 1.05rem var(--font-heading) }
p.muted { margin-top: 0.4rem; font-size: 0.85rem }
.lot-note { margin-bottom: 1.5rem; max-width: none; overflow-wrap: anywhere }
