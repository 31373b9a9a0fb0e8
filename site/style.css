@import "stet/look";

@palette { color: #b8362e; gray: warm }

html, body { height: 100%; overflow: hidden; }

main {
  position: fixed;
  inset: 0;
  display: grid;
  grid-template: minmax(0, 1fr) auto / minmax(0, 1fr);
  color: #3a2e28;
  background: #f3ebd8;
}

canvas { grid-area: 1 / 1; width: 100%; height: 100%; cursor: grab; touch-action: none; }
canvas:active { cursor: grabbing; }

/* The title hangs over the bus until it leaves. */
h1 {
  position: absolute;
  top: 7%;
  right: 5%;
  margin: 0;
  font: italic clamp(1.6rem, min(4.6vw, 9vh), 6rem) / 1.1 Georgia, serif;
  color: #b8362e;
  pointer-events: none;
  transition: opacity 0.8s;
}

h1.faded { opacity: 0; }

/* There's no room for it beside the Paused label. */
@media (max-width: 700px) {
  h1:has(~ .in_corner) { opacity: 0; }
}

.return { position: absolute; top: 1rem; right: 1rem; }
.alert { position: absolute; inset: 1rem 1rem auto; }

/* A strip of cloth tape, with a running stitch all round. */
.tape {
  margin: 0;
  border-radius: 3px;
  outline: 1.5px dashed #c9372f;
  outline-offset: -5px;
  font-family: Georgia, serif;
  background: #fffaf0;
  box-shadow: 0 1px 5px #40301c80;
}

.paused { display: flex; gap: 0.5rem; align-items: center; padding: 0 0.7rem 0 1rem; rotate: -1deg; }
.paused span { margin-right: 0.3rem; font-size: 1.5rem; font-style: italic; color: #b8362e; }
.paused button { pointer-events: auto; white-space: nowrap; }
.uncopied { max-width: 24rem; padding: 0.7rem 0.8rem; font-size: 0.8rem; font-weight: normal; font-style: italic; pointer-events: auto; }
.uncopied textarea { min-height: 0; resize: none; word-break: break-all; }

/* A toast is another tape. */
.toast { border: 0; border-radius: 3px; outline: 1.5px dashed #c9372f; outline-offset: -5px; font-family: Georgia, serif; color: #3a2e28; background: #fffaf0; }

dialog.confirm { outline: 2px dashed #c9372f; outline-offset: -8px; border-radius: 4px; font-family: Georgia, serif; background: #fffaf0; }
dialog.confirm h2 { font-family: inherit; }

/* The bar is a wide tape, sewn on along its top. */
footer {
  display: flex;
  gap: 0.25rem 1rem;
  align-items: center;
  justify-content: space-between;
  padding: 0.7rem 1rem 0.45rem;
  background: repeating-linear-gradient(90deg, #c9372f 0 9px, transparent 9px 16px) 0 4px / 100% 2px no-repeat, #fffaf0;
  box-shadow: 0 -1px 5px #40301c40;
}

/* The caption's height is fixed, so that the picture doesn't jump when its words change. */
hgroup { display: grid; flex: 1; gap: 0; align-content: center; height: 2.6rem; margin: 0; font-family: Georgia, serif; }
hgroup p { margin: 0; line-height: 1.25; }
.now { font-size: 1.05rem; color: inherit; }
.next { font-size: 0.9rem; font-style: italic; }

footer .row { --gap: 0.2rem; flex-wrap: nowrap; }
footer button[aria-pressed="true"] { color: #fffaf0; background: #b8362e; }

@media (max-width: 1300px) {
  footer button { flex-direction: column; gap: 0.1rem; height: auto; padding: 0.3rem 0.5rem; }
  footer .label { font-size: 0.7rem; }
}

@media (max-width: 1100px) {
  hgroup { height: 3.8rem; } /* Three lines. */
}

@media (max-width: 900px) {
  hgroup { height: 4.3rem; } /* Four lines. */
  .now { font-size: 0.9rem; }
  .next { font-size: 0.8rem; }
  footer { column-gap: 0.5rem; padding-inline: 0.5rem; }
  footer .row { --gap: 0; }
  footer button { min-width: 2.3rem; padding-inline: 0.15rem; }
  footer .label { font-size: 0.65rem; }
}

@media (max-width: 640px) {
  footer { flex-direction: column; }
  hgroup { flex: none; text-align: center; }
}
