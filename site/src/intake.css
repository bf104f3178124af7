.intake { width: min(46rem, 100vw - 2rem); max-width: none }
h2 { font-weight: 400; font-size: 1.5rem }
textarea { field-sizing: fixed; height: min(46dvh, 26rem); max-height: none; font: 1.05rem/1.55 var(--font-prose) }
