.market { display: grid; grid-template-columns: repeat(auto-fit, minmax(min(16rem, 100%), 1fr)); gap: 0.75rem }
ul { padding: 0 }
li {
  display: flex;
  gap: 0.5rem;
  align-items: center;
  justify-content: space-between;
  padding-block: 0.4rem;
  border-top: 1px solid var(--border);
}
.tried { background: #ffe9b0; box-shadow: -0.5rem 0 #ffe9b0, 0.5rem 0 #ffe9b0 }
small { display: block; color: var(--muted-foreground) }
button { flex: none; min-width: 4.2rem; font-weight: 700 }
button:enabled { border-color: #d9a62e; background: #f9d06a }
.owned { display: flex; gap: 0.2rem; align-items: center; color: #17774b; font-size: 0.85rem }
