@import "stet/look";
@palette { color: #4a3f6b; gray: warm }

:root {
  /* draw/light.stet has the same colors. */
  --left: #e8431f;
  --right: #1767e0;
  --ink: #2b2238;
  --paper: #fff8ea;
  --font-size: 14px;
  --font-heading: "Iowan Old Style", Palatino, Georgia, serif;
}

.side-left { --side: var(--left); }
.side-right { --side: var(--right); }

html, body { height: 100%; overflow: hidden; }
main { position: fixed; inset: 0; color: var(--ink); background: #cfd8e8; }
.map { position: absolute; inset: 0; overflow: clip; user-select: none; }
.ground { position: absolute; inset: 0; touch-action: none; cursor: grab; }
canvas { position: absolute; width: 100%; height: 100%; }
.no-gpu { position: absolute; top: 45%; left: 50%; translate: -50%; }

/* Things that are pinned to the map */
.pin { position: absolute; translate: -50% -50%; }
.bridge-button, .gate-button {
  display: grid; place-items: center; width: 24px; height: 24px; border-radius: 50%; cursor: pointer;
  background: var(--paper); box-shadow: 0 1px 4px #2b223866; transition: scale 0.15s, opacity 0.15s;
}
.bridge-button.built { opacity: 0.55; scale: 0.75; }
.gate-button { scale: 0.85; }
.gate-button.up { background: #ffd21f; }
:is(.bridge-button, .gate-button):is(:hover, :focus-visible) { opacity: 1; scale: 1.25; }
.signpost {
  display: flex; align-items: center; gap: 5px; padding: 2px; border-radius: 1rem; white-space: nowrap;
  font: 600 12px var(--font-heading); background: #fff8eae6; box-shadow: 0 1px 4px #2b223866;
}
.tour-button {
  width: 22px; height: 22px; border-radius: 50%; cursor: pointer; text-align: center;
  font: 700 12px var(--font-sans); color: white; background: var(--side); transition: scale 0.15s;
}
.tour-button:enabled:is(:hover, :focus-visible) { scale: 1.25; }
.tour-button:disabled { opacity: 0.3; cursor: default; }

/* How the panels and the news look. Where they go is under "The layout", below. */
.panel {
  padding: 10px 14px; border: 0; border-radius: 12px;
  background: var(--paper); box-shadow: 0 2px 12px #2b223833;
}
.panel :where(h1, h2, p, ol, ul) { margin: 0; padding: 0; list-style: none; }
.panel h2 { font: 700 1rem var(--font-heading); }
.panel summary { display: flex; gap: 0.5rem; align-items: center; min-height: 0; padding: 0; }
.panel header { display: flex; justify-content: space-between; align-items: start; }

.title details { margin: 0 0 0.5rem; padding: 0; border: 0; }
.title h1 { font: 700 22px var(--font-heading); }
.title p { margin-top: 0.3rem; font-size: 13px; line-height: 1.35; }
.title p svg { display: inline; vertical-align: -0.15em; }
.title b { color: var(--side); }
.title footer { display: flex; justify-content: space-between; align-items: center; margin: 0; }
main:not(:has(canvas:focus-visible)) #keys { display: none; }

/* The meetings scroll if they have to, so that the button below them stays in sight. */
.notebook { display: flex; flex-direction: column; }
.notebook ol { display: grid; gap: 3px; margin: 0.5rem 0; overflow-y: auto; }
.notebook li { display: flex; gap: 0.5rem; align-items: center; }
.notebook .odds { font-style: italic; }
.notebook .send-home { flex: none; align-self: start; margin-top: 0.5rem; }
.side-tag { width: 3.2em; border-radius: 1em; text-align: center; font-size: 12px; color: white; background: var(--side); }

.customs ul { display: grid; gap: 3px; margin-top: 0.4rem; }
.customs li { display: grid; grid-template-columns: 92px 1fr 46px; gap: 6px; align-items: center; font-size: 12px; white-space: nowrap; }
.customs svg { width: 100%; height: 16px; border-radius: 3px; background: #2b22381a; }
.customs polygon { fill: var(--side); }

/* The rows scroll in the room that the layout gives them, which is never too little for one. */
.borders > div { max-height: max(var(--room-for-rows), 60px); margin: 0 -6px; overflow-y: auto; font-size: 12px; }
.borders p { padding: 4px 6px 0; line-height: 1.3; }
.borders .longest { font-style: italic; }
.borders li { margin: 4px 0 0; }
.borders li button {
  display: grid; grid-template-columns: 1fr auto; gap: 0 4px; width: 100%; padding: 4px 6px; border-radius: 6px;
  font-size: 12px; line-height: 1.3; text-align: left; font-variant-numeric: tabular-nums;
  background: #2b22380f; outline-offset: -2px; cursor: pointer;
}
.borders li button.wavering { background: #ffd84a55; }
.borders li button:hover { box-shadow: inset 0 0 0 1px #2b223866; }
.borders li button > :nth-child(even) { text-align: right; }

/* notices.stet has the same gap. */
.news { display: flex; flex-direction: column; gap: 8px; outline: 0; pointer-events: none; }
.toast { flex: none; width: 100%; margin: 0; background: var(--paper); pointer-events: auto; }
.toast button { font-size: 18px; }
.toast.waiting { position: absolute; visibility: hidden; }

/* A column only reaches its full 270px in a window of 708px (see --column). Short of that, the
   print is smaller too. */
@media (width <= 707px) {
  .notebook, .toast { font-size: 14px; line-height: 1.35; }
  .customs small { display: none; }
}

/* The layout

   There are two, "Columns" and "A phone", and a window gets just one. Each places every panel, and
   leaves the middle of the window to a hiker who is being followed. This part is what they share. */
main {
  /* The gap around a panel. */
  --edge: 12px;
  /* Distances from the bottom that clear the zoom buttons, and a folded panel above those. */
  --above-zoom: 56px;
  --above-folded-list: 100px;
  /* The distance from the top that clears a title which has only its controls for time. */
  --below-controls: 76px;
  /* A stride while the whole map shows. 112 by 76 is `map_size` in viewport.stet. */
  --stride: min(100vw / 112, 100dvh / 76);

  /* Where room is short, a layout sets these. With `none`, the title makes way, all but its controls
     for time. With `start`, the news leaves the bottom right for the top left, below those. */
  --title-text: block;
  --news-corner: end;
  display: grid;
}
.panel, .news { position: absolute; }
.title :is(details, #keys) { display: var(--title-text); }

/* The news is as tall whatever is open, so that a notice never has to go and come back. Its oldest
   shows even if there's no room. */
.news { place-self: var(--news-corner); justify-content: var(--news-corner); }

/* Columns: the title and the chart are on the left, and the rest on the right. */
@media (width > 639px) {
  /* A column leaves 72px beside the middle for a hiker, unless that would make it too narrow. */
  main { --column: clamp(236px, 50vw - 72px - var(--edge), 270px); }

  .title { top: var(--edge); left: var(--edge); width: var(--column); }
  .customs { bottom: var(--edge); left: var(--edge); width: var(--column); }

  /* It leaves 200px for the list and the zoom buttons below it. */
  .notebook { top: var(--edge); right: var(--edge); width: var(--column); max-height: calc(100dvh - 200px); }

  /* The list keeps clear of the buttons while the whole map shows. Ibex Ledge's R ends 27.6 strides
     east of the middle, so 28.6 leaves it a stride. Those farther east are all below the top 30% of
     the window, of which the list's heading and edges take 56px. */
  .borders { top: var(--edge); right: var(--edge); --room-for-rows: calc(30dvh - 56px); }
  .borders[open] { width: clamp(170px, 50vw - 28.6 * var(--stride) - var(--edge), 270px); }

  /* The news stops 56px short of the middle of the window, which is more than a hiker's height. */
  .news {
    margin: var(--below-controls) var(--edge) var(--above-zoom);
    width: var(--column); height: calc(50dvh - var(--above-zoom) - 56px);
  }

  /* A notebook takes the list's corner, so the list takes that of the news, which moves inward. */
  main:has(.notebook) .borders { top: auto; bottom: var(--above-zoom); --room-for-rows: calc(30dvh - 100px); }
  main:has(.notebook) .news { margin-right: calc(var(--column) + 2 * var(--edge)); }

  /* In a low window, the left column can't hold the whole title and anything else. */
  @media (height <= 559px) {
    main:has(.notebook, .customs[open]) { --title-text: none; }
    main:has(.notebook) { --news-corner: start; }
  }

  /* In a lower one, a notebook needs the whole of the right column, down to the zoom buttons. */
  @media (height <= 460px) {
    .notebook { max-height: calc(100dvh - 64px); }
    main:has(.notebook) .borders { display: none; }
  }
}

/* A phone: the title is across the top, one open panel has the lower half, and one notice shows. */
@media (width <= 639px) {
  /* A folded panel leaves 170px for the zoom buttons and the gaps. */
  main { --across: calc(100% - 2 * var(--edge)); --folded: calc(100% - 170px); }

  .title { top: var(--edge); left: var(--edge); width: var(--across); }
  .customs { bottom: var(--edge); left: var(--edge); width: var(--folded); }
  .customs[open] { width: var(--across); }

  /* It stops short of the hiker in the middle, so long as that leaves it tall enough to read. */
  .notebook { bottom: var(--edge); left: var(--edge); width: var(--across); max-height: max(50dvh - 64px, 220px); }

  /* The list stays below the whole map's walkways, which end 31 strides, or 28vw, below the middle.
     Its heading and what's below it take 100px. */
  .borders {
    bottom: var(--above-zoom); left: var(--edge); width: var(--folded);
    --room-for-rows: calc(50dvh - 28vw - 100px);
  }
  .borders[open] { width: var(--across); }

  .news { margin: var(--below-controls) var(--edge) var(--above-folded-list); width: var(--across); height: 0; }

  /* A notebook comes before the chart, and the chart before the list. */
  main:has(.notebook) .customs, main:has(.notebook, .customs[open]) .borders { display: none; }
  main:has(.notebook, .customs[open], .borders[open]) { --title-text: none; --news-corner: start; }
}
