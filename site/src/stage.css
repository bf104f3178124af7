.stage { position: relative; height: 100%; min-height: 0; overflow: hidden; background: #0b1122; container-type: inline-size }
canvas { position: absolute; inset: 0; width: 100%; height: 100%; outline-offset: -1px; cursor: grab; touch-action: none }
canvas:focus-visible { outline: 1px solid var(--ring) }
canvas:active { cursor: grabbing }
canvas.pointing { cursor: pointer }

.bare { position: absolute; inset: 40% 1.5rem auto; font: italic 1.3rem var(--font-prose); text-align: center; pointer-events: none }

.label { position: absolute; z-index: 1; width: max-content; max-width: min(22rem, 45%); padding: 0.5rem 0.75rem 0.6rem; border: 1px solid #3a4a75; border-radius: 0.5rem; background: rgb(10 15 30 / 0.94); pointer-events: none; translate: var(--across, 1.1rem) var(--down, 0.6rem) }
.label.leftward { --across: calc(-100% - 1.1rem) }
.label.upward { --down: calc(-100% - 0.6rem) }
.label b { font-size: 0.78rem; color: var(--primary-text) }
.label p { display: -webkit-box; margin: 0; overflow: hidden; font: 1rem/1.4 var(--font-prose); overflow-wrap: anywhere; -webkit-box-orient: vertical; -webkit-line-clamp: 8 }

footer { position: absolute; inset: auto 0 0; display: flex; align-items: center; gap: 1rem; height: 4.5rem; padding: 1.5rem 8.5rem 0 0.75rem; background: linear-gradient(transparent, rgb(6 10 20 / 0.9) 55%); pointer-events: none }
.walkway { position: relative; display: grid; flex: 1; min-width: 0; pointer-events: auto }
.walkway input { position: relative; width: 100%; min-width: 0; margin: 0 }
.ember { position: absolute; top: calc(50% - 0.45rem); width: 0.25rem; height: 0.9rem; border-radius: 1rem; background: var(--glow); box-shadow: 0 0 0.5rem 1px #ff9628 }
.chalk { position: absolute; top: calc(50% - 0.95rem); margin-left: -0.15rem; border: 0.28rem solid transparent; border-top: 0.45rem solid #fff; border-bottom: 0 }
.hint { margin: 0; font-size: 0.85rem; color: #aebbd6; text-shadow: 0 0 0.4rem #000 }
footer button { flex: none; pointer-events: auto }

.snapshot { position: absolute; top: 0.2rem; right: 0.4rem; color: #aebbd6 }

@container (width < 720px) {
  .hint { display: none }
}
