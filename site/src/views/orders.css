.order {
  display: flex;
  flex-flow: row wrap;
  justify-content: space-between;
  gap: 0.1rem;
  margin-inline: -0.6rem;
  padding: 0.55rem 0.6rem;
  border-radius: 10px;
  transition: background 0.2s;
}
.order b { color: var(--primary-text) }
.order input { width: 100% }
.in-force { background: #ffe9b0 }
