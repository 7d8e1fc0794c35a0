.motion h2 { font: 600 1.5rem/1.25 var(--font-heading) }
.motion .spread { align-items: start }
.wording { max-width: 70ch; white-space: pre-line }
.count { font-size: 1.15rem; font-weight: 600 }
