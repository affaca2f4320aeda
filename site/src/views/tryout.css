:global(.tryout) { padding: 0; overflow: hidden; border: 3px solid #f9d06a; border-radius: 14px }
canvas { display: block; width: min(26rem, 100vw - 1.6rem, 60dvh); max-width: none; height: auto; aspect-ratio: 12 / 7 }
.beside { width: min(32rem, 33vw) }

/* A mouse goes through to the rows behind. A finger mustn't, or it could buy something unseen. */
@media not (any-pointer: coarse) {
  :global(.tryout) { pointer-events: none }
}
