@import "stet/look";
@palette { color: #e3b756; gray: warm }

:root { --radius: 10px; --font-heading: "Iowan Old Style", Palatino, Georgia, serif; }
html, body { margin: 0; height: 100%; overflow: hidden; background: #1d1813; }
canvas { position: fixed; inset: 0; width: 100%; height: 100%; touch-action: none; cursor: crosshair; }
canvas.grab { cursor: grab; }
canvas:focus-visible { outline-offset: -3px; }
.zoom { position: fixed; right: 0.25rem; bottom: 0.25rem; width: 10rem; height: 0; }

.apology { position: fixed; inset: 40% 1rem auto; text-align: center; }

.panel { color: #f6ecd9; background: rgb(29 22 16 / 0.86); border-radius: 14px; box-shadow: 0 2px 14px rgb(0 0 0 / 0.25); }

/* Only the buttons take the pointer, so the plain can be touched right up to them. */
main > footer { position: fixed; inset: auto 0.5rem 0.75rem; display: grid; justify-items: center; gap: 0.4rem; pointer-events: none; }
.hint { margin: 0; padding: 0.2rem 0.8rem; border-radius: 1rem; font-size: 0.85rem; text-align: center; color: #fff7e6; background: rgb(29 22 16 / 0.7); }
.toolbar { display: flex; align-items: center; gap: 2px; padding: 5px; pointer-events: auto; }
.toolbar hr { height: 1.4rem; margin: 0 5px; border: 0; border-left: 1px solid rgb(255 255 255 / 0.2); }
.toolbar button { color: #cdbfa8; }
.toolbar button[aria-pressed="true"] { color: #fff; background: rgb(255 255 255 / 0.16); }
.toolbar .tool-fire[aria-pressed="true"] { background: #c2441a; }
.toolbar .tool-rain[aria-pressed="true"] { background: #2f7098; }
.toolbar .tool-watch[aria-pressed="true"] { background: #4a7a2c; }

.story { position: fixed; top: 0.75rem; right: 0.75rem; width: 17rem; padding: 0.7rem 1rem 0.8rem; display: grid; grid-template-columns: 1fr auto; gap: 0.25rem; align-items: center; }
.story h2 { margin: 0; font-size: 1.1rem; }
.story p { grid-column: 1 / -1; margin: 0; font-size: 0.85rem; }

/* A toast mustn't get in the way of the next touch. */
.toasts { --toasts-inset: auto 1rem 6.5rem auto; }
.toasts, .toast { pointer-events: none; }
.toast button { display: none; }

/* A phone has no room for the zoom buttons, and has a pinch instead. */
@media (max-width: 700px) {
  .zoom { display: none; }
  .story { inset: auto 0.75rem 7.5rem; width: auto; }
}
