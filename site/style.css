@import "stet/look";

/* The green of standing cane. */
@palette { color: #2f6b2f; gray: warm }

:root {
  --font-size: 16px;
  --font-heading: "Iowan Old Style", Charter, Georgia, serif;
}

h1, h2, h3, p { overflow-wrap: anywhere }
dialog form > p { margin: 0 }
ul:empty { display: none }
ul.stack { padding: 0; list-style: none }
.invite { max-width: none; --column-width: 12rem }
.short-form { max-width: 28rem }

.sign-in { width: 100%; max-width: 24rem; margin-inline: auto }
.signed-out { visibility: hidden }
.sign-in-again { width: 26rem; border: 0; background: none; box-shadow: none }
.sign-in-again[open] { display: grid; gap: 1rem }
.sign-in-again > .row { order: -1 }
.sign-in-again::backdrop { background: var(--background) }

/* Each method has one colour everywhere. */
.method-proportional { --method: light-dark(#1b8a66, #45c39a) }
.method-equal_bins { --method: light-dark(#2563b8, #74a9f5) }
.method-equal_cuts { --method: light-dark(#c9700a, #f0a543) }

/* The cards share their rows, so that a figure can be read across all three. */
.method-cards { display: grid; grid-template-columns: repeat(auto-fit, minmax(min(16rem, 100%), 1fr)); gap: 1rem }
.method-card { display: grid; grid-row: span 4; grid-template-rows: subgrid; gap: .75rem; border-top: 4px solid var(--method) }
.method-card > * { margin: 0 }
.method-card > .badge { justify-self: start }

.tiles { display: grid; grid-template-columns: repeat(auto-fill, minmax(min(15rem, 45%), 1fr)); gap: 1rem; padding: 0; list-style: none }
.tiles.roomy { grid-template-columns: repeat(auto-fill, minmax(min(18rem, 100%), 1fr)) }
.tiles > li { display: flex; flex-direction: column; gap: .25rem; margin: 0 }
.tiles > li > :not(dialog) { margin: 0 }
.tiles .row { --gap: 1rem }
.figure { font-size: 1.6rem; font-weight: 650; line-height: 1.25 }

/* The one thing that a ballot asks of this person now. */
.next-step { display: flex; flex-wrap: wrap; align-items: center; gap: 1rem; border-color: transparent; background: var(--selected) }
.next-step > hgroup { flex: 1 1 20rem }
.next-step > :not(dialog) { margin: 0 }
:is(.short-days, .limits) + .next-step { margin-top: 2.5rem }
.need-field { flex: none; width: 10.5rem; padding-inline-end: .6rem; white-space: nowrap }

.key-figure { font-weight: 700 }
@media print { .screen-only { display: none } }
