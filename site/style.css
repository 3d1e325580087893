@import "stet/look";

@palette { color: #1f6b52; gray: warm }

/* Points have the same three colors on every screen. */
:root {
  --font-size: 15px;
  --radius: .7rem;
  --secure: light-dark(#1f7a55, #5fcf9c);
  --provisional: light-dark(#e9a322, #e0a63a);
  --provisional-text: light-dark(#8f5a00, #f0c060);
  --gold: #f3cb4e;
  --workshop-green: #143a2e;
  --offer: light-dark(#6d3fc0, #c3a6ff);
}

/* Signing in */
.welcome {
  display: grid; grid-template-columns: repeat(auto-fit, minmax(min(26rem, 100%), 1fr));
  align-items: center; min-height: 100dvh;
}
.welcome > .sign-in { width: calc(100% - 2rem); margin-block: 1.5rem }
.pitch {
  align-self: stretch; justify-content: center; padding: clamp(1.5rem, 6vw, 6rem);
  background: var(--workshop-green);
}
.pitch h1 { font-size: clamp(1.9rem, 4vw, 3.2rem); line-height: 1.1 }
.pitch > p { font-size: 1.15rem }
.pitch .steps { grid-template-columns: 1fr; margin-top: 1.5rem }
.sign-in { width: 100%; max-width: 24rem; margin-inline: auto }
.signed-out { visibility: hidden }
.sign-in-again { width: 26rem; border: 0; background: none; box-shadow: none }
.sign-in-again[open] { display: grid; gap: 1rem }
.sign-in-again > .row { order: -1 }
.sign-in-again::backdrop { background: var(--background) }

/* The frame */
.shell > header, .shell > header > nav { background: var(--workshop-green) }
.shell > header, .pitch { --muted-foreground: #b9d2c7 }
.shell > header nav a:is(:hover, [aria-current]) { background: #ffffff1c; color: #fff }
.shell > header nav [aria-current] svg { color: var(--provisional) }
.shell > header nav .badge { padding-inline: .5em; background: var(--provisional); color: #2e2000; font-weight: 700 }
main :is(h1, h3, p, small, .name, .logbook) { overflow-wrap: anywhere } /* A name may be one long word. */
dialog :is(h2, p) { overflow-wrap: anywhere }
main > hgroup { margin-bottom: 1.75rem }
.columns > .wide + section { min-width: min(18rem, 100%) }
.card > header { margin-bottom: 0 }
.card .alert { max-width: none }
.account-links { flex-wrap: nowrap; justify-content: space-between }
.account-links a {
  display: flex; align-items: center; gap: .6rem; min-width: 0;
  color: inherit; text-decoration: none; line-height: 1.25;
}
.account-links .wide-only { overflow: hidden; text-overflow: ellipsis }
.account-links small { display: block; color: var(--muted-foreground); text-transform: capitalize }

/* Items and repairs */
.cards { display: grid; grid-template-columns: minmax(0, 1fr); gap: 1rem; padding: 0; list-style: none }
.tiles { grid-template-columns: repeat(auto-fill, minmax(min(19rem, 100%), 1fr)) }
.tiles .item-heading, .short-form > .item-heading { flex: none }
.tiles .item-heading p { font-size: .875rem }
.tiles footer { margin-top: auto }
.has-offer {
  border-color: color-mix(in srgb, var(--offer) 45%, transparent);
  background: color-mix(in srgb, var(--offer) 5%, var(--card));
}
.short-form { max-width: 38rem }
.new-item:not([hidden]) { display: grid; gap: inherit }
.short-form p { margin-block: 0 }
.report { --gap: .75rem }
.written { white-space: pre-line; overflow-wrap: anywhere }
.item-heading { flex: 1 1 auto; flex-wrap: nowrap; min-width: 0; --gap: .8rem }
.item-heading hgroup { overflow-wrap: anywhere }
.item-heading h3 { font-size: 1.05rem }
.item-heading p { margin: 0 }
h3 a { color: inherit; text-decoration: none }
h3 a:hover { text-decoration: underline }
.kind-icon {
  display: grid; flex: none; place-items: center; width: 2.75rem; height: 2.75rem;
  border-radius: var(--radius); font-size: 1.3rem;
  color: var(--primary-text); background: color-mix(in srgb, currentColor 13%, transparent);
}
.kind-icon.provisional { color: var(--provisional-text) }
.kind-icon.offered { color: var(--offer) }
.drawing {
  width: 1.75rem; height: 1.75rem;
  fill: none; stroke: currentColor; stroke-width: 1.6; stroke-linecap: round; stroke-linejoin: round;
}
.corrections:not(:has(button)) { display: none }
.person-field input { width: 100% }
dialog [role=option] { white-space: normal; overflow-wrap: anywhere }
.stage > .stack { flex: 1 1 16rem; --gap: .4rem }
.stage .fault { font-size: 1.1rem }
.points.cancelled { color: var(--muted-foreground); text-decoration: line-through }
.offer { display: inline-flex; align-items: center; gap: .4rem; color: var(--offer); font-weight: 600 }

.ripening-bar {
  display: flex; flex: none; width: 180px; height: .8rem;
  background: var(--border);
  mask: linear-gradient(to right, #000 70%, transparent 0) 0 0 / calc(100% / 30);
}
.ripening-bar > span { background: var(--provisional) }
.progress { display: flex; align-items: center; gap: .6rem; white-space: nowrap; color: var(--muted-foreground) }

/* Standings */
.swatch { display: inline-block; width: .7rem; height: .7rem; margin-inline-end: .45rem; border-radius: 3px }
.swatch.secure { background: var(--secure) }
.swatch.offered { background: var(--offer) }
.swatch.provisional {
  background: repeating-linear-gradient(
    -45deg, var(--provisional) 0 3px, color-mix(in srgb, var(--provisional) 40%, transparent) 0 6px
  );
}
.points-bar { display: flex; gap: 2px; width: clamp(5rem, 100vw - 68rem, 22rem) }
.points-bar .swatch { height: 1rem; margin: 0 }
.secure-points { color: var(--secure); font-size: 1.1rem }
.provisional-points { color: var(--provisional-text); font-weight: 600 }

.entrant, .person { display: inline-flex; align-items: center; gap: .6rem; vertical-align: middle }
.entrant { padding-block: .4rem }
.person { padding-block: .2rem; color: inherit; text-decoration: none }
.person .name { white-space: normal }
.person:hover .name { text-decoration: underline }
.entrant .name { font-weight: 600 }
tr:has(.me) { --row-background: color-mix(in srgb, var(--primary) 6%, var(--background)) }
.place {
  display: grid; flex: none; place-items: center; width: 1.7rem; height: 1.7rem;
  border-radius: 50%; font-weight: 700;
}
.place[data-place="1"] { background: var(--gold); color: #4a3500 }
.place[data-place="2"] { background: #d5d9de; color: #2d3339 }
.place[data-place="3"] { background: #e6b58c; color: #4d2708 }

/* As the window narrows, the tables give up their extras, so that no points or dates are cut off. */
@media (30rem < width < 76rem) {
  .ripening :is(.muted, .ripening-bar) { display: none }
}
@media (width < 68rem) {
  .stats { grid-template-columns: 1fr 1fr }
  .league tr > :nth-child(2), .person .avatar { display: none }
}
@media (width < 56rem) {
  .league tr > :nth-child(n + 5) { display: none }
}

/* Seasons */
.season-picker { flex-wrap: nowrap }
.season-picker > button { flex-shrink: 1; min-width: 0 }
.season-picker > button > span { overflow: hidden; text-overflow: ellipsis }
.badge.won { margin-inline-start: .6rem; background: var(--gold); color: #4a3500 }
.season-stages .badge { flex: none; justify-content: center; width: 6em }
.season-menu a { white-space: normal; overflow-wrap: anywhere }
.season-menu [aria-current] { font-weight: 600; color: var(--primary-text) }

/* How it works */
.steps {
  display: grid; grid-template-columns: repeat(auto-fit, minmax(15rem, 1fr)); gap: 1.5rem;
  padding: 0; list-style: none;
}
.steps li { display: flex; gap: .9rem }
.steps p { margin: 0; color: var(--muted-foreground) }
@media (width < 52rem) { .pitch .steps { display: none } }
