.season { --gap: .75rem }
header { justify-content: space-between; align-items: start; flex-wrap: nowrap }
h2 { font-size: 1.3rem; overflow-wrap: anywhere }
p { margin: 0 }

.winners {
  display: flex; align-items: center; gap: clamp(.9rem, 3vw, 1.5rem); padding: clamp(1rem, 3vw, 1.5rem);
  border: 1px solid color-mix(in srgb, var(--gold) 70%, transparent); border-radius: var(--radius);
  background: linear-gradient(110deg, color-mix(in srgb, var(--gold) 34%, var(--card)), color-mix(in srgb, var(--gold) 8%, var(--card)));
}
.trophy {
  display: grid; flex: none; place-items: center; width: 2em; height: 2em; border-radius: 50%;
  font-size: clamp(1.6rem, 5vw, 2.3rem); color: #4a3500; background: var(--gold);
  box-shadow: 0 0 0 .2em color-mix(in srgb, var(--gold) 35%, transparent);
}
.title { font-size: .8rem; font-weight: 700; letter-spacing: .08em; text-transform: uppercase; color: var(--provisional-text) }
.winners ul { gap: 0 1.5rem; margin: 0; padding: 0; list-style: none }
.winners :global(.name) { font-size: 1.5rem; font-weight: 700 }
.winners :global(.person .avatar) { display: inline-grid } /* On a phone too, to tell joint winners apart. */
