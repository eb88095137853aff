.stations { display: flex; gap: .6rem; max-width: 34rem; padding: 0; list-style: none }
.stations li { --rail: var(--accent); display: flex; flex: 1; align-items: center; gap: .5rem; margin: 0; color: var(--muted-foreground); white-space: nowrap }
.stations li:last-child { flex: none }
.stations li::before { content: ""; flex: none; box-sizing: border-box; width: 1rem; height: 1rem; border: 2px solid var(--input); border-radius: 50% }
.stations li:not(:last-child)::after {
  content: "";
  flex: 1;
  height: 12px;
  background:
    linear-gradient(transparent 2px, var(--rail) 0 4px, transparent 0 8px, var(--rail) 0 10px, transparent 0),
    repeating-linear-gradient(to right, transparent 0 3px, var(--rail) 0 5px, transparent 0 9px);
}
.stations li.done { --rail: var(--ring) }
.stations li.done::before { border: 0; background: var(--ring) }
.stations li[aria-current] { color: var(--foreground); font-weight: 600 }
.stations li[aria-current]::before { border: 4px solid var(--ring) }
