.order {
  display: grid;
  grid-template-columns: minmax(0, 1fr) 4.6rem;
  gap: 0 0.5rem;
  align-items: center;
  margin-inline: -0.6rem;
  padding: 0.35rem 0.6rem;
  border-radius: 10px;
  transition: background 0.2s;
}
.order span { grid-column: 1 / -1 }
.order :is(b, strong) { color: var(--primary-text); font-weight: 700; text-align: end }
.order :global(input) { width: 100% }
.in-force { background: #ffe9b0 }

/* Prices are in the chalkboard's green, to tell them from the tricks. */
.price, strong { @palette { color: #24604a; gray: warm } }
