@import "stet/look";

@palette { color: #c8372d; gray: warm }

:root {
  --radius: 10px;
  --font-heading: Georgia, "DejaVu Serif", serif;
  --lift: 0 1px 2px #5a382020, 0 6px 20px #5a382014;
}

/* The stripes and their scallops make an awning along the top of the page. */
.page {
  min-height: 100dvh;

  /* In a short window the page is narrower, so that the whole promenade stays in view. */
  padding: 1.7rem max(1.25rem, (100vw - clamp(1100px, 172dvh, 1600px)) / 2) 2rem;
  background:
    linear-gradient(90deg, #c8372d 50%, #fff 50%) 0 0 / 64px 8px repeat-x,
    radial-gradient(16px 10px at 25% 0, #c8372d 96%, transparent) 0 8px / 64px 10px repeat-x,
    radial-gradient(16px 10px at 75% 0, #fff 96%, transparent) 0 8px / 64px 10px repeat-x,
    #f9edd8;
}

.masthead { display: flex; flex-wrap: wrap; gap: 0.4rem 0.9rem; align-items: center; margin-bottom: 0.75rem }
.masthead :is(h1, p) { display: flex; gap: 0.4rem; align-items: center; margin: 0 }
.masthead h1 { color: #a52a22; font-size: 1.7rem; font-weight: 700 }
.masthead .motto { margin-inline-end: auto; color: var(--muted-foreground); font-style: italic }
.purse { padding: 0.3rem 0.8rem; border-radius: 1rem; background: #f9d06a; font-weight: 700 }
.loss {
  display: flex;
  gap: 0.75rem;
  align-items: center;
  justify-content: space-between;
  margin-bottom: 0.75rem;
  padding-block: 0.4rem;
  border: 2px solid #d9a62e;
  font-weight: 700;
}
.loss button { flex: none }

main {
  display: grid;
  grid-template: "show aside" auto "below aside" 1fr / minmax(0, 1fr) 20rem;
  gap: 1rem;
  align-items: start;
}
main > * { display: grid; grid-template-columns: minmax(0, 1fr); gap: 0.75rem }
main > aside { grid-area: aside }

.panel {
  display: grid;
  grid-template-columns: minmax(0, 1fr);
  gap: 0.6rem;
  align-content: start;
  padding: 1rem 1.1rem;
  border-radius: 18px;
  background: #fffdf8;
  box-shadow: var(--lift);
}
.panel :is(h2, h3, p, ul, ol, dl) { margin: 0 }
h2 { font-family: var(--font-heading); font-size: 1.15rem; font-weight: 700 }

@media (max-width: 1000px) {
  main { grid-template: "show" "aside" "below" / minmax(0, 1fr) }
}

@media (max-width: 700px) {
  .page { padding-inline: 0.6rem }
  .masthead .motto { width: 100% }
}
