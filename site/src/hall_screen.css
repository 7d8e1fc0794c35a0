/* An em is 24 pixels at 1280 by 720, and everything grows with the projector. */
.hall { display: flex; flex-direction: column; gap: .5em; min-height: 100dvh; padding: .75em 1.5em; font-size: max(16px, min(100vw * 24 / 1280, 100vh * 24 / 720)); line-height: 1.2; font-variant-numeric: lining-nums tabular-nums }
p { max-width: none; margin: 0 }
.badge { padding: .15em .5em; font-size: 1.3em; font-weight: 600; line-height: 1.2 }

header { display: flex; align-items: baseline; justify-content: space-between; gap: 1em }
header a { flex: none; color: var(--muted-foreground); font-size: .55em }
h1 { margin: 0; color: var(--primary-text); font: 600 1.75em/1.15 var(--font-heading); overflow-wrap: anywhere }

.waiting { display: grid; gap: .5em; margin-block: auto; font-size: 2.25em; text-align: center }

.attendance { display: flex; flex-wrap: wrap; justify-content: space-between; gap: .25em 1em }
.attendance p:not([class]) { font-size: 1.15em }
.represented { font-size: 1.65em; font-weight: 600 }
.state { display: grid; align-content: space-between; justify-items: end }
