@import "stet/look";

@palette { color: #0f766e }

:root {
  --canvas: light-dark(#f5f7f6, #0e1514);
  --surface: light-dark(#ffffff, #192221);
  --gain: light-dark(#06724d, #63d9a8);
  --loss: light-dark(#b92f1e, #ff9c8d);
  --caution: light-dark(#8a5300, #f3c06a);
  --pair: light-dark(#5b3fc0, #bba9ff);
  --loss-wash: color-mix(in oklab, var(--loss) 10%, var(--surface));
  --caution-wash: color-mix(in oklab, #f5a623 14%, var(--surface));
  --pair-wash: color-mix(in oklab, var(--pair) 10%, var(--surface));
}

html, body { background: var(--canvas) }

/* A control that gets the focus is scrolled clear of the total, which sticks to the top. */
html { scroll-padding-top: 10rem }

[data-stage="staying"] { --stage: #74848c }
[data-stage="on_trial"] { --stage: #e09a1a }
[data-stage="approved"] { --stage: #3b82d6 }
[data-stage="switched"] { --stage: #14a06f }

.app { max-width: 104rem; margin-inline: auto; padding: 0 1.25rem 3rem }

main > .stack { --gap: 0.8rem }
.workspace { display: grid; grid-template-columns: minmax(0, 1fr) 22rem; gap: 1.1rem; align-items: start }
.workspace > .stack { --gap: 0.8rem; min-width: 0 }

.rail { display: grid; grid-template-columns: repeat(auto-fit, minmax(min(19rem, 100%), 1fr)); gap: 1.1rem; align-items: start }
.rail > section { display: grid; gap: 0.45rem }
.rail h2 { margin: 0; font-size: 0.75rem; font-weight: 650; letter-spacing: 0.06em; text-transform: uppercase; color: var(--muted-foreground) }

.flag {
  display: flex;
  margin: 0;
  gap: 0.35rem;
  padding: 0.25rem 0.4rem;
  border-radius: 6px;
  font-size: 0.75rem;
  font-weight: 500;
  line-height: 1.3;
}

.flag svg { flex: none; width: 0.85rem; height: 0.95rem }
.flag.loses { background: var(--loss-wash); color: var(--loss) }
.flag.close { background: var(--caution-wash); color: var(--caution) }
.flag.pairs { background: var(--pair-wash); color: var(--pair) }

/* It hangs from the top, so that its fields stay still when a warning appears below them. */
dialog.roomy { width: min(40rem, 100vw - 1.5rem); max-width: none; max-height: 90dvh; margin-top: 7dvh }
.fields { display: grid; grid-template-columns: repeat(auto-fit, minmax(9rem, 1fr)); gap: 0.8rem; align-items: start }

dialog form > :is(p, ul) { margin-block: 0 }
dialog fieldset { display: grid; gap: 0.7rem; margin: 0; padding: 0.6rem 0.85rem 0.85rem; border: 1px solid var(--border); border-radius: 10px }
dialog legend { margin: 0; padding-inline: 0.35rem }
input:user-invalid { border-color: var(--loss) }

@media (width >= 79rem) {
  .rail { position: sticky; top: 0.4rem; max-height: calc(100dvh - 0.8rem); overflow-y: auto; scrollbar-width: thin }
}

@media (width < 79rem) {
  .workspace { grid-template-columns: minmax(0, 1fr) }
}

@media (width < 44rem) {
  .app { padding-inline: 0.7rem }
}
