.intake { width: min(46rem, 100vw - 2rem); max-width: none }
h2 { font-weight: 400; font-size: 1.5rem }
.chapter { field-sizing: fixed; height: min(46dvh, 26rem); max-height: none; font: 1.05rem/1.55 var(--font-prose) }
form:has(.earlier) .chapter { height: clamp(6rem, 100dvh - 36rem, 22rem) }

.earlier { min-width: 0 }
h3 { margin: 0 0 0.25rem; font: 500 0.85rem var(--font-sans); color: var(--muted-foreground) }
ul, li { margin: 0; padding: 0; list-style: none }
li button { display: flex; align-items: baseline; gap: 1rem; width: 100%; padding: 0.35rem 0.5rem; border-radius: 0.3rem; text-align: start }
li button:hover { background: rgb(255 255 255 / 0.08) }
li small { flex: none; color: var(--muted-foreground) }
.opening { flex: 1; min-width: 0; overflow: hidden; font: 1rem/1.35 var(--font-prose); white-space: nowrap; text-overflow: ellipsis }
