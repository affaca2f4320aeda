.timeline { position: relative; height: 80px; overflow: hidden; border-radius: 10px; background: #fffdf8; box-shadow: var(--lift) }
.timeline:has(:focus-visible) { outline: 2px solid var(--primary) }
svg { display: block; width: 100%; height: 100% }
.crowd { fill: #3b7ddd50 }
.line { fill: #f08c0038; stroke: #d97a00; vector-effect: non-scaling-stroke }
span {
  position: absolute;
  inset-block: 0;
  padding-left: 0.3rem;
  border-left: 1px solid #33222b18;
  color: var(--muted-foreground);
  font-size: 0.7rem;
}

/* The slider covers the chart, and all that shows of it is a thumb as thin as a needle. */
.needle { position: absolute; inset: 0; width: 100%; height: 100%; margin: 0; padding: 0; appearance: none; background: none; cursor: ew-resize }
.needle::-webkit-slider-runnable-track { height: 80px; background: none }
.needle::-moz-range-track { background: none }
.needle::-moz-range-progress { background: none }
.needle::-webkit-slider-thumb { width: 3px; height: 80px; margin: 0; border: 0; border-radius: 0; appearance: none; background: #33222b; box-shadow: none }
.needle::-moz-range-thumb { width: 3px; height: 80px; border: 0; border-radius: 0; background: #33222b }
