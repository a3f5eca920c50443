@import "stet/look";

/* Embers, on floury paper. */
@palette { color: #b4481c; gray: warm }

:root {
  --font-heading: "Iowan Old Style", "Palatino Linotype", Palatino, Georgia, "Liberation Serif", serif;
  --font-size: 16px;
  --radius: 0.75rem;
  --background: light-dark(#fbf7f0, #191512);
  --glow: light-dark(#f9b233, #d98a1a);
  --glow-wash: light-dark(#f9b23333, #f9b2331f);
  --crust: light-dark(#7a5238, #c99f78);
  --crumb: light-dark(#d9cbbb, #54473b);
  --at-risk: light-dark(#b3132b, #ff8a8a);
  --veil: light-dark(#ffffff4d, #1915124d);
}

h1 { font-size: clamp(1.9rem, 5vw, 2.6rem); letter-spacing: -0.01em }
h2 { font-family: var(--font-heading); font-size: 1.55rem }

/* Whatever is scrolled into view has to clear the top bar, and on a phone the bottom one too. */
:root { scroll-padding-top: 4rem }
@media (max-width: 48rem) { :root { scroll-padding-bottom: calc(4rem + env(safe-area-inset-bottom)) } }

/* Cards and forms space their parts with gaps. */
:is(.card, .yard) :is(h2, p), form > p { margin-block: 0 }

.brand { display: flex; align-items: center; gap: 0.4rem; font: 700 1.2rem var(--font-heading); color: var(--foreground); text-decoration: none }
.columns > form { align-content: start }
.account-link { display: flex; align-items: center; gap: 0.5rem; color: inherit; text-decoration: none }
.account-link .name { max-width: min(14rem, 12vw); overflow: hidden; text-overflow: ellipsis; white-space: nowrap }


.hero { display: flex; align-items: center; justify-content: space-between; gap: 1.5rem }
.hero p { max-width: 38rem; margin-top: 0.5rem; font-size: 1.1rem }
.oven-drawing { flex: none; width: clamp(5.5rem, 20vw, 13rem) }
@media (max-width: 40rem) { .hero { flex-direction: column-reverse; align-items: start; gap: 0.5rem } }

/* One of several choices, large enough for a thumb. */
.tile { display: grid; gap: 0.15rem; height: auto; padding: 0.7rem 1rem; border: 2px solid var(--border); background: var(--card); box-shadow: none; color: inherit }
.tile[aria-pressed=true] { border-color: var(--primary-text); background: color-mix(in srgb, var(--glow) 18%, var(--card)) }
.tile small { color: var(--muted-foreground); font-weight: 400 }

.days { display: flex; gap: 0.6rem; overflow-x: auto; padding: 3px; margin-inline: -3px }
.days .tile { flex: none; justify-items: start; justify-content: start }

button.large { width: 100%; min-height: 3.25rem; font-size: 1.1rem; white-space: normal }

.bake-form { display: grid; gap: 1.25rem; max-width: none; align-items: start }
.bake-form > * { min-width: 0 }
/* A note that's too long has to leave room for its refusal. */
.bake-form textarea { max-height: 45dvh }
.verdict { font: 600 1.2rem / 1.5 var(--font-heading) }
@media (min-width: 60rem) {
  .bake-form { grid-template: auto auto 1fr / 6fr 5fr; row-gap: 1rem; --plot-height: 12.5rem }
  .bake-form > * { grid-column: 2 }
  .bake-form > :first-child { grid-area: 1 / 1 / 4 }
}

.request h2, .earlier li { overflow-wrap: anywhere }
.request .badge { font-size: 0.9rem; padding: 0.3rem 0.8rem }
.request-foot { padding-top: 0.9rem; border-top: 1px solid var(--border) }

/* The baker reads these screens at arm's length, and presses them with floury thumbs. */
.yard { font-size: 1.25rem }
.yard :is(button, .button, input, textarea) { min-height: 3.75rem; font-size: 1em }
.yard :is(button, .button):not(.tile) { padding-inline: 1.2em; white-space: normal }
.yard :is(label, p, .field-error, .form-error) { font-size: 1em }
.yard dialog { width: 44rem; font-size: 1em }
.yard dialog form { max-width: none }
.yard dialog footer > * { flex: 1 1 auto }
dialog.confirm :is(h2, p) { overflow-wrap: anywhere }
dialog.confirm :is(p, button) { font-size: 1.2rem }
dialog.confirm button { flex: 1 1 auto; min-height: 3.75rem }
.board { display: grid; grid-template-columns: minmax(0, 1fr); gap: 1.25rem; align-items: start; --plot-height: 8.5rem }
.board .heading { grid-column: 1 / -1 }
.board .heat-now { white-space: nowrap }
.board .chart { font-size: 1.05rem }
.board .chart .hours span { font-size: 1em; translate: -50% 0.2em; color: inherit }
.board .hours.many .odd { display: none }
@media (max-width: 75rem) { .board .hours .odd { display: none } }
@media (max-width: 34rem) {
  .board .chart { margin: 0 0.6em 2.2em }
  .board .chart .hours span { width: min-content; line-height: 1.1; white-space: normal; overflow-wrap: normal; text-align: center }
}
.planner { display: grid; grid-template-columns: minmax(0, 1fr); gap: 1rem; overflow-wrap: anywhere; outline: none }
@media (max-width: 40rem) { .board { --plot-height: 6.5rem } }
@media (min-width: 62rem) {
  .board { grid-template-columns: 19rem minmax(0, 1fr) }
  .board .lists { order: 1 }
  .planner { order: 2; position: sticky; top: 4rem; max-height: calc(100dvh - 4.5rem); overflow-y: auto }
}

/* Where there's the height for it, the curve holds still and only the panel under it scrolls. */
@media (min-width: 62rem) and (min-height: 42rem) {
  .board { --plot-height: 7.5rem }
  .planner { grid-template-rows: max-content minmax(0, 1fr); gap: 0.75rem }
  .planner > .card { padding-block: 0.75rem }
  .planner > .card:last-child { min-height: 0; overflow-y: auto }
}

/* A refusal goes under the thermometer's field and button, so that neither moves. */
.thermometer :is(.field-error, .form-error) { order: 1; width: 0; min-width: 100%; margin: 0 }

.usual-note { justify-content: start; align-content: center; text-align: start; white-space: normal; font-weight: 400 }
@media (max-width: 40rem) { .yard .end { margin: 0 } }
.yard .card { --gap: 0.7rem }
.day-fields { display: grid; grid-template-columns: repeat(auto-fit, minmax(12.5rem, 1fr)); gap: 1rem; align-items: start }

.sign-in-dialog { width: 26rem }
.sign-in-dialog .card { padding: 0; border: 0; box-shadow: none; background: none }
.sign-in-dialog > button { width: 100%; margin-top: 0.5rem }
.sign-in button { width: 100%; min-height: 2.75rem }
.sign-in { width: 100%; max-width: 24rem; margin-inline: auto }
.signed-out { visibility: hidden }
.sign-in-again { width: 26rem; border: 0; background: none; box-shadow: none }
.sign-in-again[open] { display: grid; gap: 1rem }
.sign-in-again > .row { order: -1 }
.sign-in-again::backdrop { background: var(--background) }
fieldset[name=code] { display: grid; gap: inherit; margin: 0; padding: 0; border: 0 }
fieldset[name=code]:not(:has(*)) { display: none }
