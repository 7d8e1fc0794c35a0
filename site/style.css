@import "stet/look";

/* Red wine, on the warm gray of a cellar's stone. */
@palette { color: #86203f; gray: warm }

:root { --font-size: .95rem; --font-heading: "Iowan Old Style", "Palatino Linotype", Palatino, Georgia, serif }

.brand { font-family: var(--font-heading); color: var(--primary-text) }
.own-account { display: flex; align-items: center; gap: .5rem; color: inherit; text-decoration: none }
.spread { align-items: end; justify-content: space-between }
.tight { --gap: .35rem }
.side-by-side { display: grid; grid-auto-flow: column; grid-auto-columns: minmax(0, 1fr); gap: 1rem }

/* A vote is a grape: red if its grower is here, white if it's carried, and an outline otherwise. */
.in_person { --grape: light-dark(#86203f, #e0708f); --skin: var(--grape) }
.by_proxy { --grape: light-dark(#c4b445, #d3c668); --skin: light-dark(#8f8120, #d3c668) }
.unrepresented { --grape: transparent; --skin: var(--muted-foreground) }
.standing::before { content: ""; display: inline-block; width: .75em; height: .75em; margin-inline-end: .5em; border: 1px solid var(--skin); border-radius: 50%; background: var(--grape); print-color-adjust: exact }

.own-vote { padding: .9rem 1.1rem; border-inline-start: 4px solid var(--skin); border-radius: var(--radius); background: color-mix(in srgb, var(--skin) 10%, var(--background)) }
p.own-vote, .own-vote p { font: 1.2rem/1.35 var(--font-heading) }

.door .entry[aria-pressed=true] { background: var(--primary); color: var(--primary-foreground) }

/* A choice that the server hasn't answered yet. */
.saving { opacity: .65 }

p.alert, p.own-vote { max-width: none }

/* On the right, a toast would cover the door's buttons. */
@media (min-width: 48rem) { .toasts { --toasts-inset: auto auto 1rem 1rem } }

@media print { .screen-only { display: none } }

.porch { max-width: 30rem; padding-top: 10vh }
.porch > hgroup { text-align: center }
.porch .brand { display: grid; justify-items: center; font-size: 2rem; font-weight: 600 }
.porch .brand svg { width: 3rem; height: 3rem }

.sign-in { width: 100%; max-width: 24rem; margin-inline: auto }
.signed-out { visibility: hidden }
.sign-in-again { width: 26rem; border: 0; background: none; box-shadow: none }
.sign-in-again[open] { display: grid; gap: 1rem }
.sign-in-again > .row { order: -1 }
.sign-in-again::backdrop { background: var(--background) }
fieldset[name=code] { display: contents }
