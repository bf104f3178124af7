.controls { display: grid; grid-template-columns: minmax(0, 1fr) auto; gap: 0.6rem 1.25rem; font-size: 0.85rem }
.controls label, .choice { display: grid; gap: 0.35rem; align-content: start; font-size: inherit; font-weight: 500 }
.controls [type="range"] { width: 100%; height: 2rem; margin: 0; accent-color: var(--glow) }
.controls b { color: var(--glow) }
.controls .skip { display: flex; grid-column: 1 / -1; justify-self: start; align-items: center; gap: 0.55rem }
.rule { grid-column: 1 / -1; margin: 0; color: var(--muted-foreground) }

.no-runs { margin: 2.5rem 1rem; color: var(--muted-foreground); text-align: center }
.no-runs strong { display: block; font: 1.3rem/2 var(--font-prose); color: var(--foreground) }

.run { margin-top: 0.9rem; padding: 0.7rem 0.5rem; border: 1px solid rgb(255 190 92 / 0.28); border-radius: 0.6rem; background: rgb(255 190 92 / 0.05) }
.run header { display: flex; flex-wrap: wrap; align-items: center; gap: 0.2rem 0.55rem; padding: 0 0.35rem 0.4rem }
.run h3 { margin: 0; font: 600 0.9rem var(--font-sans) }
.run small { margin-inline-start: auto; color: var(--muted-foreground) }
.run-number { min-width: 1.35rem; padding: 0 0.3rem; border-radius: 1rem; font-size: 0.8rem; font-weight: 700; line-height: 1.35rem; color: #2a1700; text-align: center; background: var(--glow); box-shadow: 0 0 0.7rem rgb(255 170 60 / 0.6) }
.run ol { margin: 0; padding: 0; list-style: none }
.run li { margin: 0 }
.run button { display: flex; justify-content: start; align-items: baseline; gap: 0.55rem; width: 100%; padding: 0.12rem 0.35rem; border-radius: 0.3rem; text-align: start }
.run button:hover { background: rgb(255 255 255 / 0.08) }
.run button[aria-current="true"] { background: rgb(95 208 214 / 0.22) }
.length { flex: none; width: 1.35rem; font-size: 0.8rem; font-variant-numeric: tabular-nums; color: var(--glow); text-align: center }
.words { min-width: 0; font: 1rem/1.35 var(--font-prose); overflow-wrap: anywhere }
.remark { margin: 0.35rem 0 0 2.25rem; font-size: 0.8rem; color: var(--muted-foreground) }
