.finder { width: min(16rem, 55%) }

.holders, .missing { display: grid; grid-template-columns: repeat(auto-fill, minmax(18rem, 1fr)); gap: .75rem; padding: 0; list-style: none }
.missing { grid-template-columns: repeat(auto-fill, minmax(10rem, 1fr)); color: var(--muted-foreground) }
li { margin: 0 }

.holder { display: grid; align-content: start; gap: .35rem; padding: .9rem 1rem; break-inside: avoid; overflow-wrap: anywhere }
.holder.yours { outline: 2px solid var(--primary) }
.holder > p { margin: 0; padding-inline-start: 1.5rem }
.who { display: grid; grid-template-columns: auto 1fr auto; align-items: center; gap: .7rem }
.who h3 { margin: 0; font-size: 1.05rem }
.who strong { color: var(--primary-text) }
