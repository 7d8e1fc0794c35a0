svg { flex: none; width: clamp(6rem, 16vw, 9rem); max-height: 12rem }
circle { fill: var(--grape); stroke: var(--skin); stroke-width: .07; transition: fill .6s }
.stem { fill: none; stroke: #7a5b3a; stroke-width: .4; stroke-linecap: round }
.leaf { fill: #6b8e4e }
