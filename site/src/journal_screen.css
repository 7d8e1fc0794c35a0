.journal > li { align-items: start; gap: 1rem }
.journal :global(svg) { margin-top: .2rem; color: var(--primary-text) }
.journal p { margin-block: .2rem; padding-inline-start: .6rem; border-inline-start: 2px solid var(--border) }
