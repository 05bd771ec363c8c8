ol { display: grid; gap: 0.7rem }
ol li::marker { color: var(--primary-text); font: italic 1.15rem var(--font-heading) }
