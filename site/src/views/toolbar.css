.toolbar {
  display: flex;
  flex-wrap: wrap;
  align-items: center;
  gap: 0.15rem;
  padding: 0.45rem 0.6rem;
  border-bottom: 1px solid var(--rule);
}

.pens { display: flex; gap: 0.4rem; margin-right: auto }
.pen { min-height: 2rem; border: 1.5px solid var(--who); border-radius: 2rem; background: none; color: var(--who); box-shadow: none }
.pen small { color: inherit }
.pen[aria-pressed="true"] { background: var(--who); color: var(--card) }
