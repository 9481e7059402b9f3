@import "stet/look";

/* The build works out the page's colors from this terracotta. */
@palette { color: #b4532a; gray: warm }

:root {
  --font-heading: "Iowan Old Style", "Palatino Linotype", Palatino, Georgia, serif;
  --font-size: 15px;
  --radius: 10px;
  --background: light-dark(#fdfaf5, #171412);
  --slip: light-dark(#f6ede1, #27211c);
  --shelf: light-dark(#dcc5a5, #5b4a38);
  --clay: light-dark(#a5502b, #e39a73);
}

h1 { font-size: 1.9rem }
h1, h2, h3 { overflow-wrap: anywhere }
.brand { font-family: var(--font-heading); font-size: 1.15rem }
.logo { width: 1.75rem; fill: var(--primary) }
.empty h1 { font-size: 1.3rem; color: var(--foreground) }
.fields { display: grid; gap: 1rem; grid-template-columns: repeat(auto-fit, minmax(8rem, 1fr)); align-items: start }

.porch { display: grid; gap: 2rem; align-content: center; min-height: 100dvh; padding: 2rem 1rem }
.porch-sign { display: grid; gap: .5rem; justify-items: center; text-align: center }
.porch-bowls { display: flex; gap: .75rem; padding-inline: 1rem; margin-bottom: 1rem; border-bottom: 4px solid var(--border) }
.porch-bowls .logo { width: 4rem }
.porch-title { font: 600 2rem/1.15 var(--font-heading) }

.sign-in { width: 100%; max-width: 24rem; margin-inline: auto }
.signed-out { visibility: hidden }
.sign-in-again { width: 26rem; border: 0; background: none; box-shadow: none }
.sign-in-again[open] { display: grid; gap: 1rem }
.sign-in-again > .row { order: -1 }
.sign-in-again::backdrop { background: var(--background) }
fieldset[name=code] { display: contents }

.brief { max-width: 42rem; white-space: pre-line; overflow-wrap: anywhere }
.stage-panel { display: flex; flex-wrap: wrap; gap: 1rem 1.5rem; align-items: center; padding: 1.1rem 1.4rem; border-radius: var(--radius); background: var(--slip) }
.stage-panel > hgroup { flex: 1 1 12rem }
.stage-panel h2 { font-size: 1.2rem }
.countdown { display: grid; gap: .4rem; width: 8rem }
.countdown [role=timer] { font: 600 2.7rem/1 var(--font-sans); font-variant-numeric: tabular-nums; text-align: center }
.countdown progress { width: 100% }
.countdown.nearly-over [role=timer] { color: var(--destructive) }

/* A link that covers the card that it's in. */
.card:has(.cover) { position: relative }
.card:has(.cover):hover { border-color: var(--primary) }
.cover { color: inherit; text-decoration: none }
.cover::after { content: ""; position: absolute; inset: 0 }

.contest-cards { display: grid; gap: 1.25rem; grid-template-columns: repeat(auto-fill, minmax(min(19rem, 100%), 1fr)) }
.contest-card { display: grid; gap: .5rem; align-content: start }
.contest-card h2 { font-size: 1.25rem }

.outline { display: block; overflow: visible }
.bowl { fill: var(--clay); fill-opacity: .2; stroke: var(--clay); stroke-width: 1.5px; stroke-linejoin: round; vector-effect: non-scaling-stroke }
.bowl.unmeasured { fill: none; stroke: var(--muted-foreground); stroke-dasharray: 3 4 }

.board { display: grid; gap: .75rem }
.board h3 { font-size: 1.1rem }
.slots { display: grid; grid-template-columns: repeat(10, minmax(0, 1fr)); row-gap: .75rem; margin: 0; padding: 0; list-style: none }
.slots > li { margin: 0 }
.slot { display: grid; grid-template-columns: minmax(0, 1fr); gap: 0; align-content: start; width: 100%; height: 100%; padding: .25rem 0; border-radius: 6px; font-size: .8rem; line-height: 1.35; text-align: center; white-space: nowrap; font-variant-numeric: tabular-nums }
button.slot:hover { background: var(--slip) }
.spot { display: grid; align-items: end; justify-items: center; height: 4.25rem; margin-bottom: .3rem; border-bottom: 4px solid var(--shelf) }
.slot .call { color: var(--primary-text); font-weight: 600 }
.plus { display: grid; place-items: center; width: 2.5rem; height: 2.5rem; margin-bottom: .5rem; border-radius: 50%; background: var(--primary); color: var(--primary-foreground) }

.spot .outline { width: 94%; max-height: 3.25rem }
.preview { border-bottom: 4px solid var(--shelf) }
.preview .outline { width: 100%; height: 7rem }

@media (width < 52rem) {
  .slots { grid-template-columns: repeat(5, minmax(0, 1fr)) }
  .spot { height: 3.5rem }
}
