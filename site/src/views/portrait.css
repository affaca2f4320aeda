.portrait {
  position: absolute;
  inset: 0.75rem auto auto 0.75rem;
  width: 17rem;
  max-height: 60%;
  padding: 0.6rem 0.75rem;
  overflow-y: auto;
  border-radius: 12px;
  background: #fffdf8f2;
  font-size: 0.8rem;
}
header { display: flex; justify-content: space-between }
h2 { margin: 0; font-size: 1rem }
.dismissal > * { display: block; margin-top: 0.3rem }
strong { color: var(--primary-text) }
ol { margin: 0.3rem 0 0; padding: 0 }
li { display: flex; gap: 0.45rem; margin: 0 }
b { flex: none }
.to-come { color: var(--muted-foreground) }
.to-come b { font-weight: 400 }
p { margin: 0.4rem 0 0; padding-left: 0.45rem; border-left: 4px solid; font-weight: 700 }

@media (max-width: 700px) {
  .portrait { position: static; width: auto; max-height: none }
}
