@import "stet/look";

/* The page itself is river blue, which leaves red, amber and green to mean one thing each. */
@palette { color: #155e8c; gray: cool }

:root { --font-size: 16px }

.account { display: flex; align-items: center; gap: .5rem; color: inherit; text-decoration: none }
.form-dialog { width: 30rem }
.alone { max-width: 28rem; padding-top: 8vh }
.alone > .brand { display: flex; justify-content: center; align-items: center; gap: .5rem; font-size: 1.25rem; font-weight: 650; text-decoration: none }

.signed-out { visibility: hidden }
.sign-in-again { width: 26rem; border: 0; background: none; box-shadow: none }
.sign-in-again[open] { display: grid; gap: 1rem }
.sign-in-again > .row { order: -1 }
.sign-in-again::backdrop { background: var(--background) }
fieldset[name=code] { display: contents }

/* A tile's heading is a link that covers all of it. */
.tiles { display: grid; grid-template-columns: repeat(auto-fill, minmax(min(19rem, 100%), 1fr)); gap: 1rem }
.tile { position: relative; align-content: start; --gap: .75rem }
.tile:hover { border-color: var(--primary) }
.tile h3 { font-size: 1.2rem }
.tile h3 a { color: inherit; text-decoration: none }
.tile h3 a::after { content: ""; position: absolute; inset: 0 }

/* These are links to a village's screens, drawn as tabs. */
.sections { display: flex; gap: 1.5rem; overflow-x: auto; box-shadow: inset 0 -1px var(--border) }
.sections a { padding-block: .6rem; border-bottom: 3px solid transparent; color: var(--muted-foreground); font-weight: 550; text-decoration: none; white-space: nowrap }
.sections a:is(:hover, [aria-current]) { color: var(--foreground) }
.sections a[aria-current] { border-color: var(--primary) }
@media (max-width: 30rem) { .sections { justify-content: space-between; gap: .6rem; font-size: .875rem } }
.add-volunteer { max-width: 38rem }
.kind { display: grid; flex: none; place-items: center; width: 2.5rem; height: 2.5rem; border-radius: var(--radius); background: var(--muted); color: var(--muted-foreground) }
.kind svg { width: 1.25rem; height: 1.25rem }

.round { max-width: 46rem }
.round .list small { white-space: normal }
.round .list li { align-items: center }
.pair { display: grid; grid-template-columns: repeat(auto-fit, minmax(13rem, 1fr)); gap: 1rem; align-items: start }
.choices { display: flex; gap: .4rem }
.choices button { min-height: 2.75rem; text-transform: capitalize }
.choices button[aria-pressed=true] { border-color: var(--primary); background: var(--primary); color: var(--primary-foreground) }
.contacts { display: grid; white-space: nowrap }
td .tally { padding-block: .4rem }
.withdrawn { color: var(--muted-foreground); text-decoration: line-through }

.banner { display: flex; flex-wrap: wrap; align-items: center; gap: .75rem 2rem; padding: 1.1rem 1.5rem; border-radius: calc(var(--radius) * 1.5) }
.banner > div { display: grid; flex: 1 1 14rem; gap: .2rem }
.banner p, .tile p, .prompt p { margin: 0 }
.banner small { font-size: .85rem }
.banner.calm { column-gap: 1rem; background: var(--muted) }
.banner.calm small { color: var(--muted-foreground) }
.banner.calm svg { width: 1.5rem; height: 1.5rem; color: var(--muted-foreground) }

/* The waves along its foot are two rows of scallops. */
.banner.flood {
  padding-bottom: 2.4rem;
  color: white;
  background:
    radial-gradient(1.6rem .7rem at 50% 0, transparent 97%, #2d8ac2) 1.5rem 100% / 3rem 1rem repeat-x,
    radial-gradient(1.6rem .7rem at 50% 0, transparent 97%, #1a6a9c) 0 100% / 3rem 1.6rem repeat-x,
    #0d3d5e;
}
.banner.flood small { color: #c5e1f3 }
.peak { display: grid }
.peak strong { font-size: 2.75rem; line-height: 1.1; font-variant-numeric: tabular-nums; white-space: nowrap }
.when { font-size: 1.1rem; font-weight: 600 }
.message { overflow-wrap: anywhere }

/* Each outlook has a color for fills, one for text, and a tint to go behind that text. */
.is-likely_flooded { --fill: #cf2e2e; --ink: light-dark(#a31919, #ffa6a0) }
.is-possibly_flooded { --fill: #f0a81c; --ink: light-dark(#7d4b00, #ffcf70) }
.is-unknown { --fill: #8b94a3; --ink: light-dark(#414a58, #c6cdd8) }
.is-previously_dry { --fill: #3a9a63; --ink: light-dark(#17613a, #8fdcae) }
[class*=is-] { --tint: color-mix(in srgb, var(--fill) 13%, var(--card)) }

.tally { display: grid; gap: .5rem }
.blocks { display: flex; gap: 2px; height: .7rem; overflow: hidden; border-radius: 1rem }
.blocks span { flex: 1; background: var(--fill) }
.tally ul { display: flex; flex-wrap: wrap; gap: .1rem .9rem; margin: 0; padding: 0; font-size: .85rem }
.tally li { display: flex; align-items: center; gap: .3rem; margin: 0; color: var(--ink); white-space: nowrap }

.group { overflow: hidden; border: 1px solid var(--border); border-inline-start: 6px solid var(--fill); border-radius: var(--radius); background: var(--card) }
.group > header { display: flex; margin: 0; flex-wrap: wrap; align-items: center; gap: .15rem 1.25rem; padding: .7rem 1.1rem; background: var(--tint); color: var(--ink) }
.group h2 { display: flex; align-items: center; gap: .5rem; font-size: 1.2rem; color: inherit }
.group > header p { font-size: .9rem }
.group ul { display: grid; grid-template-columns: repeat(auto-fill, minmax(min(20rem, 100%), 1fr)); gap: 1rem 1.5rem; margin: 0; padding: 1.1rem }
.group li { display: flex; align-items: start; gap: .8rem; margin: 0 }
.group li div { display: grid; overflow-wrap: anywhere }
.group a { color: inherit; font-size: 1.1rem; font-weight: 600; text-decoration: none }
.group a:hover { text-decoration: underline }
.group small { text-wrap: balance; color: var(--muted-foreground) }
.group .kind { background: var(--tint); color: var(--ink) }
.tile .badge { margin-inline-start: auto }

.prompt { display: flex; flex-wrap: wrap; align-items: center; gap: .75rem 1rem; padding: 1rem 1.25rem; border: 2px solid var(--primary); border-radius: var(--radius); background: color-mix(in srgb, var(--primary) 7%, var(--card)) }
.prompt > svg { width: 1.5rem; height: 1.5rem; color: var(--primary-text) }
.prompt > div { flex: 1 1 14rem }
.prompt > .primary { min-height: 2.9rem; padding-inline: 1.5rem; font-size: 1rem }
.given { margin: 0; padding: 0; list-style: none; font-size: .9rem }
.given li { display: flex; align-items: center; gap: .5rem }
.given svg { flex: none; color: light-dark(#17613a, #8fdcae) }

.chart { padding-block: .5rem }
.chart-row { display: grid; grid-template-columns: minmax(14rem, 23rem) 1fr 10rem; align-items: center; column-gap: 1.75rem; padding-block: .55rem }
.chart-row + .chart-row { border-top: 1px solid var(--border) }
.chart-row small { display: block; text-wrap: balance; color: var(--muted-foreground) }
.chart-top { padding-block: .8rem }
.chart-top h2 { margin: 0; font-size: 1.25rem; font-variant-numeric: tabular-nums }
.chart-name { display: flex; align-items: center; gap: .75rem; overflow-wrap: anywhere }
.chart-name a { color: inherit; font-weight: 600; text-decoration: none }
.chart-name a:hover { text-decoration: underline }

/* The slider overhangs by half its thumb, so that the thumb's middle lines up with the bars. */
.axis input { display: block; width: calc(100% + 1rem); max-width: none; margin-inline: -.5rem }
.ticks { position: relative; height: 1.2rem; color: var(--muted-foreground); font-size: .75rem }
.ticks span { position: absolute; translate: -50%; white-space: nowrap }
.bar { position: relative; display: flex; height: 1rem }
.bar span { background: var(--fill) }
.bar .is-unknown { background: repeating-linear-gradient(135deg, var(--fill) 0 2px, var(--tint) 0 6px) }
.bar i { position: absolute; inset-block: -.5rem; width: 3px; border-radius: 2px; outline: 2px solid var(--card); background: var(--foreground); translate: -50% }
.verdict { display: inline-flex; align-items: center; gap: .4rem; color: var(--ink); font-size: .9rem; font-weight: 600; white-space: nowrap }

@media (max-width: 56rem) {
  .chart-row { grid-template-columns: 1fr; row-gap: .6rem; padding-block: .8rem }
  .chart-row .verdict { order: 1 }
  .chart-row .kind { display: none }
}

.timeline { margin: 0; margin-top: 1.5rem; padding: 0; list-style: none }
.timeline > li { position: relative; display: grid; gap: .3rem; margin: 0 0 0 .4rem; padding: 0 0 1.5rem 1.5rem; border-left: 2px solid var(--border) }
.timeline > li:last-child { border-color: transparent }
.timeline > li::before { content: ""; position: absolute; top: 0; left: calc(-.45rem - 1px); width: .9rem; height: .9rem; border-radius: 50%; background: var(--primary) }
.timeline > li > .row { margin-top: -.35rem }
.timeline p { margin: 0 }
.change { display: grid; grid-template-columns: 9.5rem 1fr; align-items: start }

/* A printed warning goes on a notice board, and most printers leave backgrounds out. */
@media screen { .paper-only { display: none } }
@media print {
  .screen-only, .prompt, .account, .sections { display: none }
  .banner.flood { padding-bottom: 1.1rem; border: 3px solid; background: none }
  .banner.flood, .banner.flood small { color: black }
  .group { break-inside: avoid }
}
