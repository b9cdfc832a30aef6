.notice {
  display: flex;
  flex-wrap: wrap;
  align-items: center;
  gap: 4px 10px;
  padding: 4px 6px 4px 12px;
  border-radius: var(--radius);
  background: var(--cream);
  color: var(--ink);
  font-size: 0.85rem;
  line-height: 1.3;
}

span { flex: 1 1 8rem; max-width: max-content }
button, button:hover { margin-inline-start: auto; border-color: transparent; background: var(--ink); color: var(--cream) }
