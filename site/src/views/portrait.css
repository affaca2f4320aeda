.portrait {
  display: flex;
  flex-direction: column;
  padding: 0.6rem 0.75rem;
  border-radius: 12px;
  background: #fffdf8f2;
  font-size: 0.8rem;
}
header { display: flex; justify-content: space-between }
h2 { margin: 0; font-size: 1rem }
.sending-away > * { display: block; margin-top: 0.3rem }
strong { color: var(--primary-text) }

/* Only the story scrolls, so the name and the button stay in view. */
ol { margin: 0.3rem 0 0; padding: 0; overflow-y: auto }
li { display: flex; gap: 0.45rem; margin: 0 }
b { flex: none }
.to-come { color: var(--muted-foreground) }
.to-come b { font-weight: 400 }
p { margin: 0.4rem 0 0; padding-left: 0.45rem; border-left: 4px solid; font-weight: 700 }

/* The card lies over the picture if there's room to the left of the trick's name, which begins 32% of
   the way across. A phone's picture has that part cut off. */
@media (width > 700px) {
  @container stage (width >= 38rem) {
    .portrait { position: absolute; inset: 0.75rem auto auto 0.75rem; width: min(17rem, 32% - 1rem); max-height: 60% }
  }
}
