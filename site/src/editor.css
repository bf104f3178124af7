.editor { display: grid; flex: none; gap: 0.45rem; padding: 0.55rem 1.1rem 0.8rem; border-top: 1px solid #3a4a75; background: #141c33; box-shadow: 0 -0.6rem 1.5rem rgb(0 0 0 / 0.4) }
header, footer { display: flex; align-items: center; gap: 0.3rem }
h2, p { flex: 1; margin: 0 }
h2 { font: 600 0.85rem var(--font-sans) }
p { font-size: 0.85rem; color: var(--muted-foreground) }
.draft { width: 100%; min-height: 4.4rem; max-height: 24dvh; font: 1.1rem/1.45 var(--font-prose); resize: none }
