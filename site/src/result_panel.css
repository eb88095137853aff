.verdict, .tally { flex: 1 1 20rem; --gap: .75rem }
.verdict h2 { font-family: var(--font-heading); font-size: 1.7rem; line-height: 1.2 }
.verdict button { width: fit-content }
.emblem { width: 2rem; height: 2rem; color: var(--primary-text) }
.tally li { display: grid; grid-template-columns: 1fr auto; gap: .25rem; font-weight: 600 }
.approvals { font-weight: 400 }
.bar { grid-column: 1 / -1; height: .7rem; overflow: hidden; border-radius: 1rem; background: var(--card); print-color-adjust: exact }
.bar div { height: 100%; background: var(--method) }
