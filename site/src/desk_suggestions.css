ul { display: grid; gap: 0.5rem; padding: 0; list-style: none }
.pair { display: grid; align-items: center; gap: 0.4rem 1rem; margin: 0; padding: 0.7rem 1rem }

@media (min-width: 48rem) {
  .pair { grid-template-columns: 1fr auto 1fr auto }
}
