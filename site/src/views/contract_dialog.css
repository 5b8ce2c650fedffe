.tier { display: grid; grid-template-columns: auto minmax(0, 2fr) auto minmax(0, 1fr) auto; align-items: center; gap: 0.5rem }
.tier span { white-space: nowrap }
fieldset > button { justify-self: start }
.tier .input { flex-wrap: nowrap }

@media (width < 36rem) {
  .tier { grid-template-columns: auto minmax(0, 1fr) auto }
  .tier > .input:first-of-type { grid-column: span 2 }
  .tier ~ .tier { padding-top: 0.7rem; border-top: 1px solid var(--border) }
}
