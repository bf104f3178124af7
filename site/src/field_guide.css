h2 { margin: 1.4rem 0 0.25rem; font-size: 1.25rem; font-weight: 400 }
h2:first-child { margin-top: 0 }
p { margin: 0 0 0.7rem; font-size: 0.87rem; color: var(--muted-foreground) }
ul { display: grid; margin: 0; padding: 0; font-size: 0.75rem; list-style: none }
li { margin: 0; text-align: center }
button { margin-top: 0.5rem }

.colors { grid-template-columns: repeat(6, 1fr); gap: 2px }
.colors li { padding-top: 0.25rem; border-top: 0.7rem solid }
.colors .in-run { border-color: var(--glow) }

.chalk { display: grid; grid-template-columns: auto 1fr; gap: 0.7rem }
.chalk canvas { border-radius: 0.5rem; background: #141c33 }
.chalk p { margin: 0 }

.crystals { grid-template-columns: repeat(4, 1fr); gap: 0.4rem }
.crystals li { display: grid; justify-items: center; align-content: start; padding: 0.2rem 0.2rem 0.45rem; border-radius: 0.5rem; line-height: 1.2; background: #141c33 }
canvas { width: 60px; height: 50px }
