.summary {
  --gain: #7ee8bd;
  --loss: #ffa99b;
  padding: 1rem 1.4rem 0.8rem;
  border-radius: 14px;
  background: linear-gradient(115deg, #0b3d40, #11585a);
  color: #f2fbfa;
}

.previewing { outline: 2px dashed #7ee8bd; outline-offset: -6px }

dl, dd { margin: 0 }
dt { font-size: 0.8rem; font-weight: 400; color: #b5d8d5 }
dd { font-variant-numeric: tabular-nums; white-space: nowrap; color: inherit }

.sum { display: flex; flex-wrap: wrap; align-items: end; gap: 0.6rem 2rem }
.total { margin-inline-end: auto }
.total dd { font-size: 2.5rem; font-weight: 700; line-height: 1.1; letter-spacing: -0.02em }
.part { padding-inline-start: 0.9rem; border-inline-start: 1px solid #ffffff2e; margin-bottom: 0.2rem }
.part dd { font-size: 1.2rem; font-weight: 600 }

footer {
  display: flex;
  justify-content: space-between;
  align-items: baseline;
  flex-wrap: wrap;
  gap: 0.2rem 2rem;
  margin-top: 0.7rem;
  padding-top: 0.6rem;
  border-top: 1px solid #ffffff2e;
}

footer button { font-size: 0.8rem; color: #b5d8d5 }
.outlook { display: flex; flex-wrap: wrap; gap: 0.2rem 2rem }
.outlook div { display: flex; align-items: baseline; gap: 0.5rem }
.outlook dd { font-size: 0.88rem; font-weight: 600 }

/* Where there's room, the total stays in sight while a card is dragged far down the board. */
@media (width >= 60rem) and (height >= 45rem) {
  .summary { position: sticky; top: 0.4rem; z-index: 2; box-shadow: 0 -0.3rem 0 0.3rem var(--canvas) }
}

@media (width < 44rem) {
  .summary { padding-inline: 1rem }
  .sum { gap: 0.2rem }
  .total { width: 100%; margin-bottom: 0.4rem }
  .total dd { font-size: 2rem }
  .part { display: flex; width: 100%; justify-content: space-between; padding: 0; margin: 0; border: 0 }
  .part dd { font-size: 0.88rem }
  .outlook div { width: 100%; justify-content: space-between }
}
