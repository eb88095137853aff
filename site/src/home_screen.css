.ballots > li { position: relative; align-items: center }
.ballots > li:hover { border-color: var(--ring) }
.ballots h2 { font-family: var(--font-heading); font-size: 1.45rem }
.ballots a { color: inherit; text-decoration: none }
.ballots a::after { content: ""; position: absolute; inset: 0 }
.ballots .stack { --gap: .4rem }
.badge { width: fit-content }
