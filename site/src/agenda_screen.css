.agenda { display: grid; gap: .75rem; padding: 0; counter-reset: motion }
.agenda > li { display: flex; align-items: center; gap: .75rem; margin: 0; padding: 1rem; counter-increment: motion }
.agenda > li::before { content: counter(motion); min-width: 1.5rem; color: var(--primary-text); font: 600 1.5rem var(--font-heading); text-align: center }
hgroup { flex: 1; min-width: 0; margin: 0 }
h3 { font-size: 1.1rem }
h3 a { color: inherit }
