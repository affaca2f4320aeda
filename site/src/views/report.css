.takings { font-size: 1.5rem }
.dots { display: flex; flex-wrap: wrap; gap: 2px }
.dots i { width: 6px; height: 6px }
i { flex: none; width: 9px; height: 9px; border-radius: 50% }

h3, li { display: flex; gap: 0.45rem; align-items: center; margin: 0 }
h3 { font-size: 0.95rem; font-weight: 700 }
span { margin-inline-start: auto; font-variant-numeric: tabular-nums }
.reasons { padding: 0; color: var(--muted-foreground); font-size: 0.82rem }
.total { padding-top: 0.4rem; border-top: 3px double #33222b60 }
.advice { padding: 0.55rem 0.7rem; border-radius: 10px; background: #ffe9b0; font-size: 0.82rem }
.sales { display: flex; flex-wrap: wrap; gap: 0.25rem; padding: 0.3rem 0 0 }
.sales li { padding: 0.1rem 0.45rem; border-radius: 6px; background: #1f3d33; color: white; font-size: 0.82rem }
