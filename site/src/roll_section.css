.summary dl { display: grid; grid-template-columns: 1fr auto; gap: .25rem 1rem; margin: .5rem 0 0 }
.summary dt { color: var(--muted-foreground); font-weight: 400 }
.summary dd { margin: 0; font-weight: 600; text-align: end }
.missing { max-width: none }
