.pause { min-width: 6.2rem }
.fates { display: flex; flex-wrap: wrap; gap: 0.2rem 0.8rem; margin-block: 0; padding: 0 }
.fates li { display: flex; gap: 0.25rem; align-items: center; margin: 0 }
.fates :global(svg) { fill: currentColor }
.fates span { color: var(--foreground) }

/* On a phone, the buttons give up their icons so as to share one row. */
@media (max-width: 700px) {
  .transport { --gap: 0.4rem }
  .transport > button { padding-inline: 0.5rem }
  .pause { min-width: 3.9rem }
  button :global(svg) { display: none }
}
