.stepper { gap: 0.5rem 2rem }
.stepper h2 { flex: 0 1 20rem; font-variant-numeric: tabular-nums }
.controls { display: flex; flex: 1 1 16rem; align-items: center; gap: 0.75rem }
.controls input { flex: 1; min-width: 0 }

.round { display: grid; grid-template-columns: minmax(0, 1fr); align-items: start; gap: 2rem }

@media (min-width: 56rem) {
  .round { grid-template-columns: 20rem minmax(0, 1fr) }
}

.contender { display: grid; grid-template-columns: 1fr auto; align-items: start; gap: 0.15rem 0.75rem }
.verdict { padding-top: 0.9rem; border-top: 1px solid var(--border); overflow-wrap: anywhere }
.note p { margin-top: 0.2rem; color: var(--muted-foreground); overflow-wrap: anywhere }
