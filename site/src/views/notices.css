.notice {
  display: flex;
  flex-wrap: wrap;
  justify-content: space-between;
  gap: 0.2rem 1rem;
  max-width: none;
  margin: 0;
  padding: 0.5rem 0.9rem;
  border-radius: 10px;
  background: color-mix(in oklab, var(--primary) 11%, var(--canvas));
  font-size: 0.85rem;
}

.problem { background: var(--caution-wash) }
.link { font-size: inherit }
