.top { display: flex; flex-wrap: wrap; align-items: center; gap: 0.5rem 0.75rem; padding-block: 0.8rem }
h1 { margin: 0; font-size: 1.05rem; line-height: 1.25 }
hgroup { display: grid; flex: 1; gap: 0; min-width: 12rem }
hgroup p { margin: 0; font-size: 0.8rem; color: var(--muted-foreground) }

hgroup span { white-space: nowrap }

.tools { display: flex; align-items: center; gap: 0.25rem }

.logo {
  display: grid;
  place-items: center;
  width: 2.3rem;
  height: 2.3rem;
  border-radius: 10px;
  background: #0f5a5b;
  color: #7ee8bd;
}

.top :global([role="tablist"]) { margin-inline-end: 1rem }

@media (width < 44rem) {
  hgroup { min-width: 75% }
  .top :global([role="tablist"]) { order: 1; width: 100%; margin: 0 }
  .tools { width: 100%; justify-content: end }
}
