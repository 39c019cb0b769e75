@import "stet/look";

/* A file in src/ that has many styles of its own has a sheet next to it. */

/* The page itself is river blue, which leaves red, amber and green to mean one thing each. */
@palette { color: #155e8c; gray: cool }

:root { --font-size: 16px }

.account { display: flex; align-items: center; gap: .5rem; color: inherit; text-decoration: none }
.form-dialog { width: 30rem }
.full-width { max-width: none }
.travel { white-space: normal }
.alone { max-width: 28rem; padding-top: 8vh }
.alone > .brand {
  display: flex;
  justify-content: center;
  align-items: center;
  gap: .5rem;
  font-size: 1.25rem;
  font-weight: 650;
  text-decoration: none;
}

.signed-out { visibility: hidden }
.sign-in-again { width: 26rem; border: 0; background: none; box-shadow: none }
.sign-in-again[open] { display: grid; gap: 1rem }
.sign-in-again > .row { order: -1 }
.sign-in-again::backdrop { background: var(--background) }
fieldset[name=code] { display: contents }

.add-volunteer { max-width: 38rem }
.add-volunteer input { width: 100%; max-width: none }

.kind {
  display: grid;
  flex: none;
  place-items: center;
  width: 2.5rem;
  height: 2.5rem;
  border-radius: var(--radius);
  background: var(--muted);
  color: var(--muted-foreground);
}
.kind svg { width: 1.25rem; height: 1.25rem }

.pair {
  display: grid;
  grid-template-columns: repeat(auto-fit, minmax(13rem, 1fr));
  gap: 1rem;
  align-items: start;
}

/* A name can get out of a <bdi> with a control character of its own, but not out of a box. */
.person { display: inline-block }

.contacts { display: grid; gap: .4rem }
.contacts a { white-space: nowrap }
.latest-call { display: block; color: var(--muted-foreground) }
.script {
  padding: 1rem;
  border-radius: var(--radius);
  background: var(--muted);
  color: var(--foreground);
  white-space: pre-line;
  overflow-wrap: anywhere;
}
td .tally { padding-block: .4rem }
.withdrawn { color: var(--muted-foreground); text-decoration: line-through }
.message { overflow-wrap: anywhere }

/* Each outlook has a color for fills, one for text, and a tint to go behind that text. */
.is-likely_flooded { --fill: #cf2e2e; --ink: light-dark(#a31919, #ffa6a0) }
.is-possibly_flooded { --fill: #f0a81c; --ink: light-dark(#7d4b00, #ffcf70) }
.is-unknown { --fill: #8b94a3; --ink: light-dark(#414a58, #c6cdd8) }
.is-previously_dry { --fill: #3a9a63; --ink: light-dark(#17613a, #8fdcae) }
.group, .bar span { --tint: color-mix(in srgb, var(--fill) 13%, var(--card)) }

/* This asks a volunteer to acknowledge a warning. */
.prompt {
  display: flex;
  flex-wrap: wrap;
  align-items: center;
  gap: .75rem 1rem;
  padding: 1rem 1.25rem;
  border: 2px solid var(--primary);
  border-radius: var(--radius);
  background: color-mix(in srgb, var(--primary) 7%, var(--card));
}
.prompt p { margin: 0 }
.prompt > svg { width: 1.5rem; height: 1.5rem; color: var(--primary-text) }
.prompt > div { flex: 1 1 14rem }
.prompt > .primary { min-height: 2.9rem; padding-inline: 1.5rem; font-size: 1rem }

.given, .calls { margin: 0; padding: 0; list-style: none; font-size: .9rem }
.given li, .calls li { display: flex; align-items: center; gap: .5rem }
.calls svg { flex: none; color: var(--muted-foreground) }
.given svg { flex: none; color: light-dark(#17613a, #8fdcae) }

/* A printed warning goes on a notice board. */
@media screen { .paper-only { display: none } }

@media print {
  .screen-only, .prompt { display: none !important }
}
