@import "stet/look";
@palette { color: #b5382a; gray: warm }

:root {
  --font-sans: Georgia, "Liberation Serif", serif;
  --font-heading: var(--font-sans);
  --label-paper: #fbf3df;
  --label-shadow: 0 2px 10px #0009;
}

html, body { margin: 0; height: 100%; overflow: hidden; background: #0b1a12; }

canvas.mailbox { position: fixed; inset: 0; width: 100%; height: 100%; touch-action: none; }
canvas.tool-shift { cursor: grab; }
canvas.tool-shift:active { cursor: grabbing; }
canvas.tool-sprinkle { cursor: crosshair; }
canvas.tool-keep { cursor: pointer; }

/* The bars lie over the hedge, and let the pointer through to the canvas. */
.bar {
  position: fixed;
  inset-inline: 0;
  display: flex;
  flex-wrap: wrap;
  align-items: center;
  justify-content: space-between;
  gap: 0.2rem 1.5rem;
  padding: 0.3rem 0.5rem;
  color: var(--label-paper);
  pointer-events: none;
  user-select: none;
}

header.bar { top: 0; }
footer.bar { bottom: 0; }
.bar h1 { font-size: 1.2rem; font-style: italic; font-weight: normal; color: inherit; }
.bar h1, .bar p { margin: 0; padding: 0.05rem 0.7rem; border-radius: 1rem; background: #06100bc0; }

.saving { flex-basis: 100%; display: flex; justify-content: center; }
.saving p { color: #3b2a22; background: #f7e2a0; text-align: center; }

.toolbar {
  display: flex;
  gap: 2px;
  padding: 3px;
  border-radius: calc(var(--radius) + 2px);
  color: var(--foreground);
  background: var(--label-paper);
  box-shadow: var(--label-shadow);
  pointer-events: auto;
}

.toolbar [aria-pressed="true"] { color: var(--primary-foreground); background: var(--primary); }

.nametag {
  position: fixed;
  left: 0.5rem;
  bottom: 2.9rem;
  min-width: 15rem;
  padding: 0.5rem 0.8rem;
  border-radius: var(--radius);
  color: var(--foreground);
  background: var(--label-paper);
  box-shadow: var(--label-shadow);
  pointer-events: none;
}

.nametag h2 { margin: 0; font-size: 1.15rem; font-style: italic; color: var(--primary-text); }
.nametag p { margin: 0; }

.toasts { --toasts-inset: auto 0.5rem 3.2rem auto; }
.toast { background: var(--label-paper); }

/* A toast may lie over the next letter to be tapped. */
.toasts, .toast { pointer-events: none; }
.toast button { pointer-events: auto; }

dialog { background: var(--label-paper); }
dialog h2 { outline: none; }

.album { width: min(68rem, 100vw - 1rem); max-width: none; max-height: calc(100dvh - 1rem); }
.album::backdrop { background: #0b1a12; }
.album > header { display: flex; align-items: center; gap: 0.5rem; margin: 0; }
.album header > :first-child { flex: 1; }
.album h2 { margin: 0; font-size: 1.6rem; font-style: italic; color: var(--primary-text); }
.album h3 { margin: 0.6rem 0; font-size: 0.85rem; letter-spacing: 0.15em; text-transform: uppercase; }

.stamps { display: flex; flex-wrap: wrap; justify-content: space-evenly; gap: 0.3rem 0; margin: 0; padding: 0; }
.stamps li { display: grid; align-content: start; justify-items: center; gap: 0.2rem; width: 14%; margin: 0; }
.stamps canvas { width: min(5.5rem, 80%); }
.stamps span { font-size: 0.85rem; white-space: nowrap; }
.stamps .found canvas { rotate: -2deg; filter: drop-shadow(1px 2px 2px #3b2a2266); }
.stamps .found:nth-child(even) canvas { rotate: 2.5deg; }

.no-lace { padding: 2.5rem 1.5rem; border: 1px dashed #8a7656; text-align: center; font-style: italic; }

.spread { display: grid; grid-template-columns: minmax(0, 2fr) minmax(0, 1fr); gap: 1rem 1.5rem; }
.spread .zoomable-frame { background: #171320; }

/* The zoom buttons would hide a corner of the lace. */
.spread > div:not(:hover, :focus-within) button { opacity: 0; }
canvas.lace { display: block; width: 100%; }
.leaves { display: flex; align-items: center; gap: 0.5rem; margin-block: 0.4rem; }

.message { display: flex; flex-direction: column; align-items: start; gap: 0.8rem; }
.message dl { display: grid; grid-template-columns: auto 1fr; align-items: baseline; gap: 0.2rem 0.8rem; margin: 0; }
.message dt { color: var(--muted-foreground); font-weight: normal; }
.message dd { margin: 0; font-size: 1.2rem; font-style: italic; }
.message p { margin: 0; padding-top: 0.8rem; border-top: 1px solid #8a765655; font-size: 1.15rem; line-height: 1.6; }
.message footer { display: flex; flex-wrap: wrap; gap: 0.5rem; }

@media (prefers-reduced-motion: no-preference) {
  canvas.lace, .message { animation: turn-page 0.35s ease-out; }
}

@keyframes turn-page { from { opacity: 0; translate: 0.8rem; } }

.no-gpu { position: fixed; inset: 45% 1rem auto; text-align: center; color: var(--label-paper); }

/* With their words, the buttons would push the hint up under the nametag. */
@media (max-width: 1000px) {
  .toolbar .wide-only { display: none; }
}

@media (max-width: 700px) {
  header.bar, footer.bar { flex-direction: column; }
  .toolbar { width: min(100%, 24rem); }
  .toolbar button { flex: 1; min-width: 0; padding-inline: 0; }
  .saving { flex-basis: auto; }
  .album { margin-top: 0.5rem; padding: 0.8rem; }
  .stamps { justify-content: center; }
  .stamps li { width: 24%; }
  .stamps canvas { width: 3rem; }
  .stamps span { font-size: 0.75rem; }
  .message p { font-size: 1.05rem; line-height: 1.45; }
  .spread { grid-template-columns: minmax(0, 1fr); }
  .nametag { bottom: 5.8rem; }
  .toasts { --toasts-inset: 7rem 0.5rem auto; margin-inline: auto; }
}
