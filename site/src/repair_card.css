h3 { font-size: 1rem }
hgroup p { font-size: .875rem; margin: 0 }
.findings { display: grid; gap: .75rem; margin: 0; padding: .9rem 0 0; border-top: 1px solid var(--border) }
.findings li { display: grid; grid-template-columns: auto minmax(0, 1fr); gap: .6rem }
.findings li > :global(svg) { margin-top: .2em; color: var(--muted-foreground) }
.findings div { display: grid; gap: .25rem }
q { color: var(--muted-foreground) }
.findings p { margin: 0 }
.findings :global(.ripening-bar) { width: 270px }
