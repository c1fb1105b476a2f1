.star { flex: none; color: var(--muted-foreground) }
.star[aria-pressed=true] { background: none; color: var(--get) }
.star[aria-pressed=true] :global(svg) { fill: currentColor }
