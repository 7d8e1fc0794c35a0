.quorum { display: flex; align-items: center; gap: clamp(1rem, 4vw, 2.5rem) }
.quorum > .stack { flex: 1; min-width: 0 }
h2 { font-size: clamp(1.15rem, 3vw, 1.5rem) }
.verdict { font-size: .9rem }
.terms { font-size: .9rem }

.bar { position: relative; display: flex; height: .75rem; margin-block: .4rem 1.4rem; border-radius: 2px; background: var(--border); print-color-adjust: exact }
.bar > span { background: var(--grape); transition: width .6s }
.threshold { position: absolute; top: -.25rem; padding: 1.1rem 0 0 .35rem; border-left: 2px solid; color: var(--foreground); white-space: nowrap }

dl { display: flex; flex-wrap: wrap; gap: .5rem clamp(1rem, 5vw, 3rem); margin: 0 }
dt { color: var(--muted-foreground); font-size: .9rem }
dd { margin: 0; font: 600 1.75rem var(--font-heading) }

@media (max-width: 40rem) { .quorum { flex-direction: column } }
