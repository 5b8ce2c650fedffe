.when { display: flex; flex-wrap: wrap; align-items: end; gap: 0.6rem }
.when label { flex: 1; min-width: 10rem }

.consequences { display: grid; grid-template-columns: repeat(auto-fit, minmax(14rem, 1fr)); gap: 0.6rem }
.span { padding: 0.6rem 0.8rem; border-radius: 9px; background: var(--muted) }
.span p { display: flex; justify-content: space-between; gap: 0.5rem; margin: 0 0 0.25rem; font-weight: 650 }
