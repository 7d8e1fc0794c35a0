.ranking { display: grid; gap: .5rem; margin: 0; padding: 0; counter-reset: rank }
.ranking :global(li) { display: flex; align-items: center; gap: .6rem; padding: .5rem .6rem; border: 1px solid var(--border); border-radius: var(--radius); background: var(--card); counter-increment: rank }
.ranking :global(li)::before { content: counter(rank); width: 1.2rem; color: var(--primary-text); font: 600 1.25rem var(--font-heading); text-align: center }
