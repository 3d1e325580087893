form { padding-top: 1rem; border-top: 1px solid var(--border) }
.grades { display: grid; grid-template-columns: repeat(auto-fit, minmax(13rem, 1fr)); gap: .5rem; width: 100% }
.grades label {
  align-items: start; width: auto; padding: .65rem .8rem; cursor: pointer;
  border: 1px solid var(--border); border-radius: var(--radius);
}
.grades label:hover, .grades label:has(:checked) { border-color: var(--primary) }
.grades label:has(:checked) { background: color-mix(in srgb, var(--primary) 8%, transparent) }
.grades small { display: block; color: var(--muted-foreground) }
