.ballot { border-top: 4px solid var(--primary); align-self: start }
ul { padding: 0; list-style: none }

li {
  display: flex;
  align-items: center;
  gap: 0.25rem;
  margin: 0;
  padding-block: 0.8rem;
  border-bottom: 1px dashed var(--border);
}

li > :global(.story), form { flex: 1; min-width: 0 }
form { display: grid; grid-template-columns: repeat(auto-fit, minmax(min(100%, 14rem), 1fr)); gap: 0.75rem }
form .row { grid-column: 1 / -1 }

.advice { display: block; min-width: min(100%, 19rem) }
.advice h3 { display: flex; align-items: center; gap: 0.5rem }
.advice h3 :global(svg) { color: var(--primary-text) }
.advice p { margin: 0.3rem 0 1.4rem; color: var(--muted-foreground) }
