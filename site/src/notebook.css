.notebook { display: flex; flex-direction: column; height: 100%; background: var(--panel) }

.figures { display: flex; justify-content: space-between; gap: 0.5rem; margin: 0; padding: 0.8rem 1.1rem 0.6rem }
.figures div { display: flex; flex-direction: column-reverse }
.figures dt { font-size: 0.75rem; font-weight: 400; color: var(--muted-foreground) }
.figures dd { margin: 0; font: 1.5rem/1.2 var(--font-prose) }
.figures div:last-child dd { color: var(--glow) }

.leaf { flex: 1; min-height: 0; margin: 0; padding: 1rem 1.1rem; overflow-y: auto }
.leaves { flex: none; padding: 0 1.1rem }
.count { min-width: 1.25rem; padding: 0 0.35rem; border-radius: 1rem; font-size: 0.75rem; font-variant-numeric: tabular-nums; line-height: 1.25rem; text-align: center; background: var(--accent) }
.leaf-content { margin: 0; padding: 0 }

@media (width < 760px), (height < 560px) {
  .figures { padding-block: 0.4rem 0 }
  .figures dd { font-size: 1.2rem }
  .editing .figures { display: none }
}
