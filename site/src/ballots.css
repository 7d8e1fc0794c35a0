.own-ballot { border-color: var(--primary) }
.own-ballot h2 { font: 600 1.25rem/1.25 var(--font-heading) }
.ballot { display: grid; gap: .5rem; width: 100%; max-width: 40rem; margin: 0; padding: 0; list-style: none }
.ballot > li { display: flex; flex-wrap: wrap; align-items: center; justify-content: space-between; gap: .25rem 1rem; margin: 0 }
.ballot > .all { padding-bottom: .5rem; border-bottom: 1px solid var(--border) }
.holder-list :global(.ballot) { padding-block: .5rem }
