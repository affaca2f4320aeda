.fates { display: flex; flex-wrap: wrap; gap: 0.2rem 0.8rem; margin-block: 0; padding: 0 }
.fates li { display: flex; gap: 0.25rem; align-items: center; margin: 0 }
.fates :global(svg) { fill: currentColor }
.fates span { color: var(--foreground) }
