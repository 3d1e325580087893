@import "stet/look";

@palette { color: #1f6b52; gray: warm }

/* Points have the same three colors on every screen. */
:root {
  --font-size: 15px;
  --radius: .7rem;
  --secure: light-dark(#1f7a55, #5fcf9c);
  --provisional: light-dark(#e9a322, #e0a63a);
  --provisional-text: light-dark(#8f5a00, #f0c060);
  --offer: light-dark(#6d3fc0, #c3a6ff);
}

/* Signing in */
.sign-in { width: 100%; max-width: 24rem; margin-inline: auto }
.signed-out { visibility: hidden }
.sign-in-again { width: 26rem; border: 0; background: none; box-shadow: none }
.sign-in-again[open] { display: grid; gap: 1rem }
.sign-in-again > .row { order: -1 }
.sign-in-again::backdrop { background: var(--background) }
fieldset[name=code] { display: contents }

/* The frame */
.account-links { flex-wrap: nowrap; justify-content: space-between }
.account-links a {
  display: flex; align-items: center; gap: .6rem; min-width: 0;
  color: inherit; text-decoration: none; line-height: 1.25;
}
.account-links small { display: block; color: var(--muted-foreground); text-transform: capitalize }

/* Items and repairs */
.cards { display: grid; grid-template-columns: minmax(0, 1fr); gap: 1rem; padding: 0; list-style: none }
.tiles { grid-template-columns: repeat(auto-fill, minmax(min(19rem, 100%), 1fr)) }
.tiles footer { margin-top: auto }
.has-offer {
  border-color: color-mix(in srgb, var(--offer) 45%, transparent);
  background: color-mix(in srgb, var(--offer) 5%, var(--card));
}
.short-form { max-width: 38rem }
.report { --gap: .75rem }
.written { white-space: pre-line; overflow-wrap: anywhere }
.item-heading { flex: 1 1 auto; flex-wrap: nowrap; min-width: 0; --gap: .8rem }
.item-heading hgroup { overflow-wrap: anywhere }
.item-heading h3 { font-size: 1.05rem }
.item-heading p { margin: 0 }
h3 a { color: inherit; text-decoration: none }
h3 a:hover { text-decoration: underline }
.kind-icon {
  display: grid; flex: none; place-items: center; width: 2.75rem; height: 2.75rem;
  border-radius: var(--radius); font-size: 1.3rem;
  color: var(--primary-text); background: color-mix(in srgb, var(--primary) 11%, transparent);
}
.stage > .stack { flex: 1 1 16rem; --gap: .4rem }
.stage .fault { font-size: 1.1rem }
.points.cancelled { color: var(--muted-foreground); text-decoration: line-through }
.offer { display: inline-flex; align-items: center; gap: .4rem; color: var(--offer); font-weight: 600 }

.ripening-bar {
  display: flex; width: 100%; min-width: 10rem; max-width: 24rem; height: .8rem;
  background: var(--border);
  mask: linear-gradient(to right, #000 70%, transparent 0) 0 0 / calc(100% / 30);
}
.ripening-bar > span { background: var(--provisional) }
.progress { display: flex; align-items: center; gap: .6rem; white-space: nowrap; color: var(--muted-foreground) }
.progress .ripening-bar { flex: none; width: 180px }

/* Standings */
.swatch { display: inline-block; width: .7rem; height: .7rem; margin-inline-end: .45rem; border-radius: 3px }
.swatch.secure { background: var(--secure) }
.swatch.offered { background: var(--offer) }
.swatch.provisional {
  background: repeating-linear-gradient(
    -45deg, var(--provisional) 0 3px, color-mix(in srgb, var(--provisional) 40%, transparent) 0 6px
  );
}
.points-bar { display: flex; gap: 2px; width: clamp(5rem, 100vw - 68rem, 22rem) }
.points-bar .swatch { height: 1rem; margin: 0 }
.secure-points { color: var(--secure); font-size: 1.1rem }
.provisional-points { color: var(--provisional-text); font-weight: 600 }

.entrant, .person { display: inline-flex; align-items: center; gap: .6rem; vertical-align: middle }
tr:has(.me) { --row-background: color-mix(in srgb, var(--primary) 6%, var(--background)) }
.place { display: grid; place-items: center; width: 1.7rem; height: 1.7rem; border-radius: 50%; font-weight: 700 }
.place[data-place="1"] { background: #f3cb4e; color: #4a3500 }
.place[data-place="2"] { background: #d5d9de; color: #2d3339 }
.place[data-place="3"] { background: #e6b58c; color: #4d2708 }
