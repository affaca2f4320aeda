.stage { position: relative; overflow: hidden; container: stage / inline-size; border-radius: 18px; background: var(--card); box-shadow: var(--lift) }
canvas { display: block; width: 100%; height: auto; aspect-ratio: 11 / 8 }

/* These go below the picture, unless it has room for them. That's measured in rem, since they grow
   with the browser's text and the picture doesn't. */
.notice {
  display: flex;
  flex-direction: column;
  gap: 0.75rem 1.25rem;
  justify-content: space-between;
  padding: 0.75rem 1.1rem;
  border-radius: 14px;
  background: #fffdf8f0;
}
.notice h2, .notice p { margin: 0 }
.notice button { flex: none; padding: 0.8rem 1.4rem; font-size: 1.05rem; font-weight: 700 }

.gauges {
  display: flex;
  justify-content: space-around;
  margin: 0;
  padding: 0.3rem 0.4rem;
  background: #33222bd9;
  text-align: center;
  pointer-events: none;
}
.gauges dt { color: #f3dcc0; font-size: 0.7rem }
.gauges dd { margin: 0; color: white; font-weight: 700; font-variant-numeric: tabular-nums }

@container stage (width < 18rem) {
  .gauges { display: grid; grid-template-columns: repeat(3, 1fr) }
}

@media (width > 700px) {
  canvas { aspect-ratio: 12 / 7 }

  @container stage (width >= 38rem) {
    .notice { position: absolute; inset: auto 1rem 1rem; flex-direction: row; align-items: center }
  }
}

/* The trick's name ends halfway across, and the gauges need a little over 23rem to the right of it. */
@container stage (width >= 47.5rem) {
  .gauges { position: absolute; inset: 0.75rem 0.75rem auto auto; border-radius: 12px }
  .gauges div { min-width: 3.6rem }
}
