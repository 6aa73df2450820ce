@import "stet/look";
@palette { color: #e3b756; gray: warm }

:root { --radius: 10px; --font-heading: "Iowan Old Style", Palatino, Georgia, serif; }
html, body { margin: 0; height: 100%; overflow: hidden; background: #1d1813; }

/* Only a pinch inside the help may enlarge the page. */
main > :not(dialog) { touch-action: none; }

canvas {
  position: fixed;
  inset: 0;
  width: 100%;
  height: 100%;
  cursor: crosshair;
}
canvas.grab { cursor: grab; }
canvas:focus-visible { outline-offset: -3px; }

/* It's only for the keyboard, and is drawn over the panels, since Enter can act beneath them. */
.mark {
  display: none;
  position: fixed;
  z-index: 1;
  box-sizing: border-box;
  width: 22px;
  height: 22px;
  translate: -50% -50%;
  border: 2px solid #fff;
  border-radius: 3px;
  box-shadow: 0 0 0 1.5px #20160e, inset 0 0 0 1.5px #20160e;
  pointer-events: none;
}
canvas:focus-visible + .mark { display: block; }

.zoom { position: fixed; right: 0.25rem; bottom: 0.25rem; width: 10rem; height: 0; }

.apology { position: fixed; inset: 40% 1rem auto; text-align: center; }

.panel {
  color: #f6ecd9;
  background: rgb(29 22 16 / 0.86);
  border-radius: 14px;
  box-shadow: 0 2px 14px rgb(0 0 0 / 0.25);
}

/* Only the buttons take the pointer, so the plain can be touched right up to them. */
main > footer {
  position: fixed;
  inset: auto 0.5rem 0.75rem;
  display: grid;
  justify-items: center;
  gap: 0.4rem;
  pointer-events: none;
}
.hint {
  margin: 0;
  padding: 0.2rem 0.8rem;
  border-radius: 1rem;
  font-size: 0.85rem;
  text-align: center;
  color: #fff7e6;
  background: rgb(29 22 16 / 0.7);
}
.toolbar { display: flex; align-items: center; gap: 2px; padding: 5px; pointer-events: auto; }
.toolbar hr {
  height: 1.4rem;
  margin: 0 5px;
  border: 0;
  border-left: 1px solid rgb(255 255 255 / 0.2);
}
.toolbar button { color: #cdbfa8; }
.toolbar button[aria-pressed="true"] { color: #fff; background: rgb(255 255 255 / 0.16); }
.toolbar .tool-fire[aria-pressed="true"] { background: #c2441a; }
.toolbar .tool-rain[aria-pressed="true"] { background: #2f7098; }
.toolbar .tool-watch[aria-pressed="true"] { background: #4a7a2c; }

.torch { position: relative; display: flex; }
#matches {
  position: absolute;
  top: -0.55rem;
  left: -0.2rem;
  width: 1.15rem;
  border-radius: 50%;
  font-size: 0.75rem;
  font-weight: 700;
  line-height: 1.15rem;
  text-align: center;
  color: #20160e;
  background: #ffd98a;
  box-shadow: 0 0 0 1.5px #20160e;
  pointer-events: none;
}
#matches.empty-box { color: #f6ecd9; background: #5d5450; }

.tally {
  position: fixed;
  top: 0.75rem;
  left: 0.75rem;
  box-sizing: border-box;
  width: 13.5rem;
  padding: 0.55rem 0.8rem 0.65rem;
  font-size: 0.75rem;
  line-height: 1.45;
  font-variant-numeric: tabular-nums;
}
.tally summary { display: block; margin: 0; padding: 0; cursor: pointer; }
.tally summary::after { display: none; }
.tally h1 { margin: 0 0 0.35rem; font-size: 1rem; white-space: nowrap; }
.tally h1::after { content: "+"; float: right; color: #cdbfa8; }
.tally[open] h1::after { content: "−"; }
.cover-bar {
  display: flex;
  height: 0.5rem;
  overflow: hidden;
  border-radius: 1rem;
  outline: 1px solid rgb(255 255 255 / 0.3);
}
.tally .black { background: #000; }
.tally .green { background: #86b545; }
.tally .old-lawn { background: #1f7d50; }
.tally .gold { background: #e3b756; }
.cover-key { display: grid; grid-template-columns: 1fr 1fr; margin: 0.3rem 0 0; white-space: nowrap; }
.cover-key i {
  display: inline-block;
  width: 7px;
  height: 7px;
  margin-right: 0.35rem;
  border-radius: 50%;
  outline: 1px solid rgb(255 255 255 / 0.3);
}
.tally dl div { display: flex; justify-content: space-between; }
.tally dl {
  display: block;
  margin: 0.4rem 0 0;
  padding-top: 0.35rem;
  border-top: 1px solid rgb(255 255 255 / 0.15);
}
.tally dt, .tally dd { margin: 0; font: inherit; color: #cdbfa8; }
.tally dd, .tally .total dt { color: inherit; }
.errands i {
  display: inline-block;
  box-sizing: border-box;
  width: 11px;
  margin-right: 0.45rem;
  vertical-align: middle;
}
.errands .bubble {
  height: 11px;
  border: 1.5px solid #fff;
  border-radius: 50%;
  background: conic-gradient(#3fd45a 40%, #ff6a1f 0);
}
.errands .trail { border-top: 3px dotted #fff; }
.errands .thread { border-top: 1px solid #cdbfa8; }
.errands .house {
  height: 11px;
  background: #58c8f0;
  clip-path: polygon(50% 0, 100% 50%, 85% 50%, 85% 100%, 15% 100%, 15% 50%, 0 50%);
}

.help { width: 36rem; font-size: 0.9rem; }
.help p { color: inherit; }
.help dl { display: block; columns: 2; column-gap: 2rem; }

/* Its button takes the focus, which would scroll a small phone to the end. */
.help footer { position: sticky; bottom: 0; }

/* In a wide window, an animal's ring takes up to 18% of the width, and the card fits beside it. */
.animal-card {
  position: fixed;
  top: 0.75rem;
  right: 0.75rem;
  width: min(17rem, 40vw - 1.5rem);
  padding: 0.7rem 1rem 0.8rem;
  display: grid;
  grid-template-columns: 1fr auto;
  gap: 0.25rem;
  align-items: center;
}
.animal-card h2 { margin: 0; font-size: 1.1rem; }
.animal-card p { grid-column: 1 / -1; margin: 0; font-size: 0.85rem; }

/* Where the card has to cover something, that gives way. A toast is still read out. */
main:has([data-covers~="hint"]) .hint,
main:has([data-covers~="tally"]) .tally,
main:has([data-covers~="tooltip"]) [role="tooltip"],
main:has([data-covers~="zoom"]) .zoom,
main:has([data-covers~="mark"]) .mark { visibility: hidden; }
main:has([data-covers~="toasts"]) .toasts { opacity: 0; }

/* A toast mustn't get in the way of the next touch. */
.toasts { --toasts-inset: auto 1rem 6.5rem auto; }
.toasts, .toast { pointer-events: none; }
.toast button { display: none; }

/* A phone has no room for the zoom buttons, and has a pinch instead. */
@media (max-width: 700px) {
  .zoom { display: none; }
  .toolbar button span { position: absolute; clip-path: inset(50%); width: 1px; overflow: hidden; }
  .toolbar { gap: 0; }
  .toolbar button { width: min(2.6rem, 10.5vw); min-width: 0; padding-inline: 0; }
}
@media (max-width: 700px) and (orientation: portrait) {
  .animal-card { inset: auto 0.75rem 7.5rem; width: auto; }
}
