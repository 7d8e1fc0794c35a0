/* An em is 24 pixels at 1280 by 720, and everything grows with the projector. */
.hall { display: flex; flex-direction: column; gap: .5em; min-height: 100dvh; padding: .75em 1.5em; font-size: max(16px, min(100vw * 24 / 1280, 100vh * 24 / 720)); line-height: 1.2; font-variant-numeric: lining-nums tabular-nums }
p { max-width: none; margin: 0 }
.badge { padding: .15em .5em; font-size: 1.3em; font-weight: 600; line-height: 1.2 }

.short { --scale: 1 }
.medium { --scale: .64 }
.long { --scale: .56 }

header { display: flex; align-items: baseline; justify-content: space-between; gap: 1em }
header a { flex: none; color: var(--muted-foreground); font-size: .55em }
h1 { margin: 0; color: var(--primary-text); font: 600 calc(1.75em * var(--scale))/1.15 var(--font-heading); overflow-wrap: anywhere }

.waiting { display: grid; gap: .5em; margin-block: auto; font-size: 2.25em; text-align: center }

.attendance { display: flex; flex-wrap: wrap; justify-content: space-between; gap: .25em 1em }
.attendance p:not([class]) { font-size: 1.15em }
.represented { font-size: 1.65em; font-weight: 600 }
.state { display: grid; align-content: space-between; justify-items: end }

.latest { display: flex; flex: 1; flex-direction: column; gap: .4em; padding-top: .6em; border-top: 2px solid var(--border) }
h2 { margin: 0; font: 600 calc(2.2em * var(--scale))/1.15 var(--font-heading); overflow-wrap: anywhere }
.terms { display: flex; align-items: center; justify-content: space-between; gap: .25em 1em }
.terms > p, .secret { font-size: 1.15em }
.terms > div { flex: none }

.in_favor { --part: var(--success) }
.against { --part: var(--destructive) }
.abstaining { --part: var(--warning-mark) }
.cast { --part: var(--foreground) }
.not_cast { --part: var(--input) }

dl { display: grid; grid-auto-flow: column; grid-auto-columns: minmax(0, 1fr); gap: .5em; margin: auto 0; text-align: center }
dt { color: inherit; font-size: 1.25em }
dt::before { content: ""; display: inline-block; width: .7em; height: .7em; margin-inline-end: .35em; background: var(--part); print-color-adjust: exact }
dd { margin: 0; font-size: 4em; font-weight: 700; line-height: 1 }

.bar { display: flex; height: 1.5em; overflow: hidden; border-radius: var(--radius); print-color-adjust: exact }
.bar > span { background: var(--part) }

@media (max-width: 40rem) {
  .hall { padding: 1em }
  header, .terms { flex-direction: column; align-items: start }
  header { gap: .25em }
  header a { order: -1; font-size: .85em }
  .medium, .long { --scale: .6 }
  .waiting { font-size: 1.5em }
  .state { justify-items: start }
  dl { grid-auto-flow: row; grid-template-columns: repeat(2, minmax(0, 1fr)) }
  dd { font-size: 3em }
}
