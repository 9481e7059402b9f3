@import "stet/look";

/* The build works out the page's colors from this terracotta. */
@palette { color: #b4532a; gray: warm }

:root {
  --font-heading: "Iowan Old Style", "Palatino Linotype", Palatino, Georgia, serif;
  --font-size: 15px;
  --radius: 10px;
  --background: light-dark(#fdfaf5, #171412);
  --slip: light-dark(#f6ede1, #27211c);
  --shelf: light-dark(#dcc5a5, #5b4a38);
  --clay: light-dark(#8b7a6a, #ad9d8d);
}

h1 { font-size: 1.9rem }
h1, h2, h3, p { overflow-wrap: anywhere }
.clipped { max-width: 14rem; overflow: hidden; text-overflow: ellipsis; white-space: nowrap }
.flow > section, .columns > section { border-top-color: var(--border) }
form.card { max-width: none }
.brand { font-family: var(--font-heading); font-size: 1.15rem }
.logo { width: 1.75rem; fill: var(--primary) }
nav .badge { background: var(--primary); color: var(--primary-foreground) }
.refusal h1 { font-size: 1.3rem; color: var(--foreground) }
.refusal .shelf { width: 18rem; margin-block: 2rem 1rem }
.fields { display: grid; gap: 1rem; grid-template-columns: repeat(auto-fit, minmax(8rem, 1fr)); align-items: start }

.porch { display: grid; gap: 2rem; align-content: center; min-height: 100dvh; padding: 2rem 1rem }
.porch-sign { display: grid; gap: .5rem; justify-items: center; text-align: center }
.porch-sign p { margin: 0 }
.porch-bowls { display: flex; gap: .75rem; padding-inline: 1rem; margin-bottom: 1rem; border-bottom: 4px solid var(--shelf) }
.porch-bowls .logo { width: 4rem }
.porch-title { font: 600 2rem/1.15 var(--font-heading) }

.sign-in { width: 100%; max-width: 24rem; margin-inline: auto }
.signed-out { visibility: hidden }
.sign-in-again { width: 26rem; border: 0; background: none; box-shadow: none }
.sign-in-again[open] { display: grid; gap: 1rem }
.sign-in-again > .row { order: -1 }
.sign-in-again::backdrop { background: var(--background) }
fieldset[name=code] { display: contents }

.brief { max-width: 42rem; white-space: pre-line; overflow-wrap: anywhere }
.stage-panel { display: flex; flex-wrap: wrap; gap: 1rem 1.5rem; align-items: center; padding: 1.1rem 1.4rem; border-radius: var(--radius); background: var(--slip) }
.stage-panel > hgroup { flex: 1 1 12rem }
.stage-panel > p { flex-basis: 100%; max-width: none; margin: 0 }
.stage-panel h2 { font-size: 1.2rem }
.stage-panel > button:not(.primary, .ghost) { border: 1px solid var(--shelf); background: var(--card) }
.trophy { width: 2.75rem; height: 2.75rem; color: light-dark(#a87708, #f0c454) }
.countdown { display: grid; gap: .4rem; width: 8rem }
.countdown [role=timer] { font: 600 2.7rem/1 var(--font-sans); font-variant-numeric: tabular-nums; text-align: center }
.countdown progress { width: 100% }
.countdown.nearly-over [role=timer] { color: var(--destructive) }

/* The closing dialog's text scrolls by itself, so that its buttons stay in view. */
.final-check[open], .final-check form { display: flex; flex-direction: column; min-height: 0 }
.findings { overflow-y: auto; overflow-wrap: anywhere }

/* A link that covers the card that it's in. */
.card:has(.cover) { position: relative }
.card:has(.cover):hover { border-color: var(--primary) }
.cover { color: inherit; text-decoration: none }
.cover::after { content: ""; position: absolute; inset: 0 }

.contest-cards { display: grid; gap: 1.25rem; grid-template-columns: repeat(auto-fill, minmax(min(19rem, 100%), 1fr)) }
.contest-card { display: grid; gap: .5rem; align-content: start }
.contest-card p { margin: 0 }
.contest-card > .badge { position: absolute; inset: 1.85rem 1.85rem auto auto; pointer-events: none }
.showcase { display: grid; align-items: end; height: 8rem; margin-bottom: .5rem; padding: 0 1rem 1.25rem; border-radius: var(--radius); background: var(--slip) }
.showcase .shelf .outline { max-height: 4.5rem }
.showcase figcaption > * { display: none }
.contest-card h2 { font-size: 1.25rem }

.outline { display: block; overflow: visible }
.bowl { fill: var(--clay); fill-opacity: .14; stroke: var(--clay); stroke-width: 1.5px; stroke-linejoin: round; vector-effect: non-scaling-stroke }
.chosen .bowl, .shelf .bowl { fill-opacity: .42 }
.bowl.unmeasured { fill: none; stroke: var(--muted-foreground); stroke-dasharray: 3 4 }

.board { display: grid; gap: .75rem }
.board h3 { font-size: 1.1rem }
.board h3 a { color: inherit }
.slots { display: grid; grid-template-columns: repeat(10, minmax(0, 1fr)); row-gap: .75rem; margin: 0; padding: 0; list-style: none }
.slots > li { display: grid; grid-template: 1fr auto / minmax(0, 1fr); margin: 0 }
.slot { display: grid; grid-template-columns: minmax(0, 1fr); gap: 0; align-content: start; width: 100%; height: 100%; padding: .25rem 0; border-radius: 6px; font-size: .8rem; line-height: 1.35; text-align: center; white-space: nowrap; font-variant-numeric: tabular-nums }
button.slot:hover, .slot-action:hover { background: var(--slip) }
.spot { display: grid; align-items: end; justify-items: center; height: 4.25rem; margin-bottom: .3rem; border-bottom: 4px solid var(--shelf) }
.mark { font-size: .7rem; font-weight: 600; letter-spacing: -.02em }
.slot-action { min-height: 2rem; padding: 0; border-radius: 6px; color: var(--primary-text); font-size: .75rem; font-weight: 600; text-align: center; text-decoration: underline; white-space: nowrap }
.slot > :not(.spot), .slot-action, .shelf figcaption > * { margin-inline: 2px }
.slot .call { color: var(--primary-text); font-weight: 600 }
.plus { display: grid; place-items: center; width: 2.5rem; height: 2.5rem; margin-bottom: .5rem; border-radius: 50%; background: var(--primary); color: var(--primary-foreground) }

.spot .outline { width: 94%; max-height: 3.25rem }
.preview { border-bottom: 4px solid var(--shelf) }
.preview .outline { width: 100%; height: 7rem }

@media (width < 52rem) {
  .spot { height: 3.5rem }
}

/* A shelf has as many bowls as there's room to label, and the next only appears once it's needed. */
@media (24rem <= width < 52rem) {
  .slots { grid-template-columns: repeat(5, minmax(0, 1fr)) }
  .slots:has(> :nth-child(6) > .vacant) > :nth-child(n + 6) { display: none }
}

@media (width < 24rem) {
  .slots { grid-template-columns: repeat(4, minmax(0, 1fr)) }
  .slots:has(> :nth-child(5) > .vacant) > :nth-child(n + 5) { display: none }
  .slots:has(> :nth-child(9) > .vacant) > :nth-child(n + 9) { display: none }
}

/* A phone has to show the first row of bowls without scrolling, so what's above it is packed. */
@media (width < 40rem) {
  .contest-header { flex-wrap: nowrap; align-items: start }
  .contest-header > hgroup { flex: 1; min-width: 0 }
  .contest-header h1 { font-size: 1.4rem }
  .contest-header > button { flex: none }
  .contest-header > button span { position: absolute; width: 1px; overflow: hidden; clip-path: inset(50%) }
  .stage-panel { gap: .5rem .9rem; padding: .75rem .9rem }
  .stage-panel > hgroup h2 { font-size: 1.05rem }
  .stage-panel > p, .stage-panel > hgroup p { font-size: .85rem }
  .stage-panel:has(.countdown) > hgroup { flex-basis: calc(100% - 6.5rem) }
  .stage-panel > p { flex: 1 1 9rem }
  .countdown { width: 5.5rem }
  .countdown [role=timer] { font-size: 1.85rem }
  .legend { order: 1 }
  .board { gap: .25rem; padding: .75rem }
}

.swap { overflow-wrap: anywhere }
.swap [role=listbox] { max-height: 50dvh; overflow-y: auto }
.swap [role=option] { display: flex; justify-content: space-between; gap: 1rem; min-height: 2.5rem; white-space: normal; overflow-wrap: anywhere }
.swap [role=option] .muted { flex: none }
.swap-pair { display: grid; gap: 1rem; grid-template-columns: repeat(2, minmax(0, 1fr)) }
.swap-pair figcaption { color: var(--foreground); font-size: .9rem }
.swap-note { display: block; white-space: normal; overflow-wrap: anywhere }

.checks div { overflow-wrap: anywhere }
.checks b, .checks small { white-space: normal }
.checks button { flex: none }

.entrants { display: flex; flex-wrap: wrap; gap: .75rem }
.entrants .card { padding: .6rem 1rem }
.steps { --column-width: 14rem; --gap: 2rem; padding: 0; list-style: none }
.steps li { display: grid; gap: .25rem; align-content: start; margin: 0 }
.steps svg { width: 1.6rem; height: 1.6rem; color: var(--primary-text) }

/* Celadon, cobalt, tenmoku, oxblood, turquoise and plum. */
.glaze-0 { --clay: light-dark(#4c7d5c, #96cba8) }
.glaze-1 { --clay: light-dark(#3659a2, #93b0ee) }
.glaze-2 { --clay: light-dark(#8a5c17, #e0b264) }
.glaze-3 { --clay: light-dark(#a23636, #ee9393) }
.glaze-4 { --clay: light-dark(#1d7780, #74ccd5) }
.glaze-5 { --clay: light-dark(#794a8c, #cba2dc) }

figure { margin: 0 }
figcaption { display: grid; margin: 0; padding-top: .3rem; color: var(--muted-foreground); font-size: .8rem; line-height: 1.35; text-align: center }
.shelf { display: grid; grid-template-columns: repeat(4, minmax(0, 1fr)) }
.shelf .outline, .overlay .outline { width: 90%; max-height: 9rem; margin-inline: auto }
.shelf figcaption { border-top: 4px solid var(--shelf) }
.shelf b { color: var(--foreground) }
.overlay figcaption { border-top: 4px solid transparent }
.overlay .bowl { fill-opacity: .04; stroke-width: 1px }

.standings { display: grid; gap: .75rem; margin: 0; padding: 0; list-style: none }
.standing { display: grid; grid-template-columns: auto 1.4fr 4fr 1fr 9.5rem; gap: 1rem; align-items: center; margin: 0 }
.standing h3 { font-size: 1.2rem }
.standing .overlay { align-self: start }
.place { display: grid; place-items: center; width: 2.5rem; height: 2.5rem; border-radius: 50%; background: var(--slip); font-size: 1.15rem; font-weight: 700 }
.place-1 { background: #f0c454; color: #3d2c00 }
.place-2 { background: #d5d7dc; color: #26282d }
.place-3 { background: #e3b08a; color: #40210a }
.score { display: grid; font-size: .85rem; text-align: end }
.score strong { font-size: 2rem; line-height: 1.1 }
.score small { font-size: .9rem; font-weight: 400 }

@media (width < 52rem) {
  .standing { grid-template-columns: auto 1fr auto }
  .standing .shelf { grid-area: 2 / 1 / auto / -1 }
  .standing .overlay { display: none }
}

.pair { display: grid; gap: 1rem; grid-template-columns: repeat(auto-fit, minmax(min(22rem, 100%), 1fr)) }
.overlay.large { margin-block: auto }
.overlay.large .outline { max-height: 18rem }
.plot { width: 100%; overflow: visible; font-size: 12px; fill: var(--muted-foreground) }
.plot line { stroke: var(--border) }
.plot .chosen { fill: var(--clay); font-weight: 700 }
.set-box { fill: var(--clay); fill-opacity: .14; stroke: var(--clay) }

@media (width < 30rem) {
  .plot { font-size: 16px }
}
