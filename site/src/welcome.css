.welcome { display: grid; grid-template-columns: repeat(auto-fit, minmax(min(20rem, 100%), 1fr)); gap: 2rem 3rem; align-items: center; padding-block: 1.5rem }
h1 { font-size: clamp(2.2rem, 5vw, 3.5rem); line-height: 1.08 }
.welcome p { color: var(--muted-foreground); font-size: 1.15rem }
.rake {
  aspect-ratio: 240 / 22;
  margin-top: 1rem;
  background: linear-gradient(to right, var(--ring) 62.5%, var(--accent) 0);
  mask: url(../bin.svg) 0 0 / 12.5% 100%;
}
