.meeting { display: flex; flex-wrap: wrap; align-items: center; gap: 1rem; color: inherit; text-decoration: none }
.meeting:hover { border-color: var(--primary) }
.meeting hgroup { flex: 1 1 12rem }
.meeting h3 { font-size: 1.25rem }

.calendar-leaf { display: grid; width: 3.5rem; overflow: hidden; border: 1px solid var(--border); border-radius: var(--radius); font: 600 1.5rem/1.6 var(--font-heading); text-align: center }
.calendar-leaf small { background: var(--primary); color: var(--primary-foreground); font: 600 .75rem/1.7 var(--font-sans); text-transform: uppercase }
