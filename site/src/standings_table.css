.standings { --gold: light-dark(#8f6208, #e3b558) }
.standings :global(td:first-child) { width: 100%; padding-block: 0.5rem }
.name { display: flex; flex-wrap: wrap; align-items: center; gap: 0.1rem 0.5rem }
.gained { margin-inline-end: 0.6rem; color: var(--gold) }
strong { font-size: 1.1em }

.bar { display: flex; height: 0.4rem; margin-block: 0.3rem 0.15rem }
.held { background: var(--primary) }
.new { background: #dba63a }

@media (prefers-reduced-motion: no-preference) {
  .bar span { transition: width 0.3s }
}

@media (max-width: 40rem) {
  .gained { display: block; margin: 0 }
}
