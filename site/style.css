@import "stet/look";
@palette { color: #4a3f6b; gray: warm }

:root {
  /* draw/light.stet has the same colors. */
  --left: #e8431f;
  --right: #1767e0;
  --ink: #2b2238;
  --paper: #fff8ea;
  --font-size: 14px;
  --font-heading: "Iowan Old Style", Palatino, Georgia, serif;
}

.side-left { --side: var(--left); }
.side-right { --side: var(--right); }

html, body { height: 100%; overflow: hidden; }
main { position: fixed; inset: 0; color: var(--ink); background: #cfd8e8; }
.map { position: absolute; inset: 0; overflow: clip; user-select: none; }
.ground { position: absolute; inset: 0; touch-action: none; cursor: grab; }
canvas { position: absolute; width: 100%; height: 100%; }
.no-gpu { position: absolute; top: 45%; left: 50%; translate: -50%; }

/* Things that are pinned to the map */
.pin { position: absolute; translate: -50% -50%; }
.bridge-button, .gate-button {
  display: grid; place-items: center; width: 24px; height: 24px; border-radius: 50%; cursor: pointer;
  background: var(--paper); box-shadow: 0 1px 4px #2b223866; transition: scale 0.15s, opacity 0.15s;
}
.bridge-button.built { opacity: 0.55; scale: 0.75; }
.gate-button { scale: 0.85; }
.gate-button.up { background: #ffd21f; }
:is(.bridge-button, .gate-button):is(:hover, :focus-visible) { opacity: 1; scale: 1.25; }
.signpost {
  display: flex; align-items: center; gap: 5px; padding: 2px; border-radius: 1rem; white-space: nowrap;
  font: 600 12px var(--font-heading); background: #fff8eae6; box-shadow: 0 1px 4px #2b223866;
}
.tour-button {
  width: 22px; height: 22px; border-radius: 50%; cursor: pointer; text-align: center;
  font: 700 12px var(--font-sans); color: white; background: var(--side); transition: scale 0.15s;
}
.tour-button:enabled:is(:hover, :focus-visible) { scale: 1.25; }
.tour-button:disabled { opacity: 0.3; cursor: default; }

/* Panels keep to a column at each side, which leaves the middle to a hiker who is being followed. */
main { --column: clamp(236px, 50vw - 84px, 270px); }
.panel {
  position: absolute; width: var(--column); padding: 10px 14px; border: 0; border-radius: 12px;
  background: var(--paper); box-shadow: 0 2px 12px #2b223833;
}
.panel :where(h1, h2, p, ol, ul) { margin: 0; padding: 0; list-style: none; }
.panel h2 { font: 700 1rem var(--font-heading); }
.panel summary { display: flex; gap: 0.5rem; align-items: center; min-height: 0; padding: 0; }
.panel header { display: flex; justify-content: space-between; align-items: start; }

/* The meetings scroll if they have to, so that the button below them stays in sight, and the
   notebook stays clear of the list and the zoom buttons. */
.notebook { top: 12px; right: 12px; display: flex; flex-direction: column; max-height: calc(100dvh - 200px); }
.notebook ol { display: grid; gap: 3px; margin: 0.5rem 0; overflow-y: auto; }
.notebook li { display: flex; gap: 0.5rem; align-items: center; }
.notebook .odds { font-style: italic; }
.notebook .send-home { flex: none; align-self: start; margin-top: 0.5rem; }
.side-tag { width: 3.2em; border-radius: 1em; text-align: center; font-size: 12px; color: white; background: var(--side); }

.customs { bottom: 12px; left: 12px; }
.customs ul { display: grid; gap: 3px; margin-top: 0.4rem; }
.customs li { display: grid; grid-template-columns: 92px 1fr 46px; gap: 6px; align-items: center; font-size: 12px; white-space: nowrap; }
.customs svg { width: 100%; height: 16px; border-radius: 3px; background: #2b22381a; }
.customs polygon { fill: var(--side); }

/* The list narrows and scrolls to stay clear of the map's buttons when the whole map shows. */
.borders {
  --stride: min(100vw / 112, 100dvh / 76); --room: calc(30dvh - 56px);
  top: 12px; right: 12px; width: clamp(170px, 50vw - 28.6 * var(--stride) - 12px, 270px);
}
.borders:not([open]) { width: auto; }
.borders > div { max-height: max(var(--room), 60px); margin: 0 -6px; overflow-y: auto; font-size: 12px; }
.borders p { padding: 4px 6px 0; line-height: 1.3; }
.borders .longest { font-style: italic; }
.borders li { margin: 4px 0 0; }
.borders li button {
  display: grid; grid-template-columns: 1fr auto; gap: 0 4px; width: 100%; padding: 4px 6px; border-radius: 6px;
  font-size: 12px; line-height: 1.3; text-align: left; font-variant-numeric: tabular-nums;
  background: #2b22380f; outline-offset: -2px; cursor: pointer;
}
.borders li button.wavering { background: #ffd84a55; }
.borders li button:hover { box-shadow: inset 0 0 0 1px #2b223866; }
.borders li button > :nth-child(even) { text-align: right; }

/* The news has the same room whatever is open, so that a notice never has to go and come back. Its
   oldest shows even if there's no room. notices.stet has the same gap. */
.news {
  position: absolute; right: 12px; bottom: 56px; width: var(--column); height: calc(50dvh - 112px); outline: 0;
  display: flex; flex-direction: column; justify-content: flex-end; gap: 8px; pointer-events: none;
}
.toast { flex: none; width: 100%; margin: 0; background: var(--paper); pointer-events: auto; }
.toast button { font-size: 18px; }
.toast.waiting { position: absolute; visibility: hidden; }

.title { top: 12px; left: 12px; }
.title details { margin: 0; padding: 0; border: 0; }
.title h1 { font: 700 22px var(--font-heading); }
.title p { margin-top: 0.3rem; font-size: 13px; line-height: 1.35; }
.title p svg { display: inline; vertical-align: -0.15em; }
.title b { color: var(--side); }
main:not(:has(canvas:focus-visible)) #keys { display: none; }
.title footer { display: flex; justify-content: space-between; align-items: center; margin-top: 0.5rem; }

/* A notebook takes the list's corner, so the list takes that of the news. */
@media (min-width: 640px) {
  main:has(.notebook) .borders { top: auto; bottom: 56px; --room: calc(30dvh - 100px); }
  main:has(.notebook) .news { right: calc(var(--column) + 24px); }
}

/* Where a column is narrow, so is the print. */
@media (max-width: 707px) {
  .notebook, .toast { font-size: 14px; line-height: 1.35; }
  .customs small { display: none; }
}

/* In a low window or on a phone, the title makes way for an open panel, all but its controls for
   time. The news then goes below those. */
@media (max-height: 559px), (max-width: 639px) {
  main:has(.notebook, .customs[open]) .title :is(details, #keys) { display: none; }
  main:has(.notebook, .customs[open]) .title footer { margin: 0; }
  main:has(.notebook) .news { inset: 76px auto auto 12px; justify-content: flex-start; }
}
@media (max-height: 460px) {
  .notebook { max-height: calc(100dvh - 64px); }
  main:has(.notebook) .borders { display: none; }
}

/* A phone has room for only one open panel, in its lower half, and for one notice. */
@media (max-width: 639px) {
  .title { width: calc(100% - 24px); }
  .customs { width: calc(100% - 170px); }
  .customs[open], .notebook { inset: auto 12px 12px; width: auto; }
  .notebook { max-height: max(50dvh - 64px, 220px); }
  main:has(.notebook) .customs { display: none; }
  .borders { inset: auto 12px 56px; --room: calc(50dvh - 28vw - 100px); width: auto; }
  .borders:not([open]) { width: calc(100% - 170px); }
  main:has(.notebook, .customs[open]) .borders { display: none; }
  main:has(.borders[open]) .title :is(details, #keys) { display: none; }
  main:has(.borders[open]) .title footer { margin: 0; }
  .news { bottom: 100px; width: calc(100% - 24px); height: 0; }
  main:has(.customs[open], .borders[open]) .news { inset: 76px auto auto 12px; justify-content: flex-start; }
}
