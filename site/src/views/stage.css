.stage { position: relative; overflow: hidden; border-radius: 18px; background: var(--card); box-shadow: var(--lift) }
canvas { display: block; width: 100%; height: auto; aspect-ratio: 12 / 7 }

.notice {
  position: absolute;
  inset: auto 1rem 1rem;
  display: flex;
  gap: 0.75rem 1.25rem;
  align-items: center;
  justify-content: space-between;
  padding: 0.75rem 1.1rem;
  border-radius: 14px;
  background: #fffdf8f0;
}
.notice h2, .notice p { margin: 0 }
.notice button { flex: none; padding: 0.8rem 1.4rem; font-size: 1.05rem; font-weight: 700 }

.gauges {
  position: absolute;
  inset: 0.75rem 0.75rem auto auto;
  display: flex;
  margin: 0;
  padding: 0.3rem 0.4rem;
  border-radius: 12px;
  background: #33222bd9;
  text-align: center;
  pointer-events: none;
}
.gauges div { min-width: 3.6rem }
.gauges dt { color: #f3dcc0; font-size: 0.7rem }
.gauges dd { margin: 0; color: white; font-weight: 700; font-variant-numeric: tabular-nums }

@media (max-width: 700px) {
  canvas { aspect-ratio: 11 / 8 }
  .notice { position: static; flex-direction: column; align-items: stretch }
  .gauges { position: static; justify-content: space-around; border-radius: 0 }
  .gauges div { min-width: 0 }
}
