.alert { margin: 0 0 0.8rem }
.glow { margin: 0; font-size: 0.87rem; color: var(--muted-foreground) }
.glow b { color: var(--glow) }
.actions { display: flex; flex-wrap: wrap; gap: 0.4rem; margin-top: 0.7rem }

.no-changes { margin: 2.5rem 1rem; color: var(--muted-foreground); text-align: center }
.no-changes strong { display: block; font: 1.3rem/2 var(--font-prose); color: var(--foreground) }

.change-row { padding-top: 0.8rem }
.change { margin: 0; padding: 0.5rem 0.85rem 0.7rem; border: 1px solid #3a4a75; border-radius: 0.6rem; background: rgb(255 255 255 / 0.03) }
.change[aria-current="true"] { border-color: var(--primary) }
.change header { display: flex; align-items: center; justify-content: space-between; gap: 0.5rem; margin: 0 -0.45rem 0.2rem 0 }
h3 { margin: 0; font: 600 0.9rem var(--font-sans) }
dl { display: grid; grid-template-columns: auto minmax(0, 1fr); align-items: baseline; gap: 0.3rem 0.7rem; margin: 0 }
dt { margin: 0; font-size: 0.75rem; font-weight: 400; color: var(--muted-foreground) }
dd { margin: 0; font: 1rem/1.35 var(--font-prose); white-space: pre-wrap; overflow-wrap: anywhere }
dd button { display: block; width: 100%; border-radius: 0.2rem; font: inherit; white-space: inherit; text-align: start; user-select: text }
dd button:hover { background: rgb(255 255 255 / 0.08) }
.after, i { color: var(--muted-foreground) }
ins, del { border-radius: 0.15rem; box-decoration-break: clone }
ins { color: #fff; text-decoration: underline; text-underline-offset: 0.2em; background: rgb(95 208 214 / 0.28) }
del { color: #ffc9d4; background: rgb(255 110 140 / 0.2) }
