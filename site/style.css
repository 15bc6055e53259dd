@import "stet/look";
@palette { color: #5fb4d8; gray: cool }

:root {
  --font-size: 14px;
  --font-heading: "Iowan Old Style", "Palatino Linotype", Palatino, Georgia, serif;
  --panel: #0b1a2b;
  --rule: #22374f;
  --ink: #e6eef6;
  --faint: #93a9c0;
  --ice: #cfeaff;
  --ember: #ffa05c;
  --gold: #ffd25e;
  --lake: #58c7a6;
}

body { margin: 0; background: var(--panel); color: var(--ink); }

main {
  display: grid;
  grid-template: "header chart" auto "aside chart" minmax(0, 1fr) "aside slice" clamp(6rem, 18dvh, 12rem) "aside timeline" auto / 18.5rem minmax(0, 1fr);
  height: 100dvh;
  background: var(--panel);
}

main > header { grid-area: header; padding: 1.1rem 1.1rem 0.8rem; }
h1 { margin: 0 0 0.3rem; font-size: 1.4rem; font-weight: 500; }
main > header p { margin: 0; color: var(--faint); font-size: 0.82rem; line-height: 1.4; }

aside { grid-area: aside; display: flex; flex-direction: column; gap: 0.7rem; padding: 0 1.1rem; overflow-y: auto; }
fieldset { display: grid; gap: 0.45rem; min-width: 0; margin: 0; padding: 0; border: 0; }
legend, .figures dt { margin: 0; padding: 0; color: var(--faint); font-size: 0.75rem; font-weight: 500; }
legend { margin-bottom: 0.25rem; }
.segmented { display: flex; width: 100%; }
.segmented button { flex: 1; padding-inline: 0.3rem; }
.segmented button[aria-pressed="true"] { background: var(--ice); color: var(--panel); }
.slider { display: flex; align-items: center; gap: 0.7rem; color: var(--faint); font-size: 0.75rem; }
.slider input { flex: 1; }
.ideas { padding-top: 0.7rem; border-top: 1px solid var(--rule); color: var(--faint); font-size: 0.8rem; line-height: 1.35; }
.ideas h2 { margin: 0 0 0.3rem; color: var(--ink); font-size: 0.95rem; font-weight: 500; }
.ideas ul { display: grid; gap: 0.3rem; margin: 0; padding-left: 1rem; }
aside footer { position: sticky; bottom: 0; display: flex; justify-content: space-between; margin-top: auto; padding-bottom: 0.6rem; background: var(--panel); }

.figures { display: grid; grid-template-columns: 1fr 1fr; gap: 0.5rem; margin: 0; padding: 0.7rem 0; border-block: 1px solid var(--rule); }
.figures dd { margin: 0; font-size: 1.2rem; font-variant-numeric: tabular-nums; }

/* The canvas fits the whole map inside itself, and the sheet is sized to lie exactly over the map. */
.chart { grid-area: chart; position: relative; container-type: size; overflow: hidden; background: #0f2f52; user-select: none; }
canvas { position: absolute; inset: 0; width: 100%; height: 100%; }
#map { pointer-events: none; }
#map:focus-visible { outline: 2px solid var(--ice); outline-offset: -2px; }
.sheet { position: absolute; inset: 0; margin: auto; width: min(100cqw, 200cqh); height: min(50cqw, 100cqh); cursor: crosshair; touch-action: none; }
.ring { position: absolute; aspect-ratio: 1; translate: -50% -50%; border: 1.5px solid var(--ice); border-radius: 50%; box-shadow: 0 0 0 1px #0b1a2b55; pointer-events: none; }
.ring.melting { border-color: var(--ember); }
.cut { position: absolute; inset: 0; width: 100%; height: 100%; pointer-events: none; }
.cut line { stroke: #ffffff55; stroke-width: 1px; stroke-dasharray: 2 5; vector-effect: non-scaling-stroke; }
.pin { position: absolute; z-index: 1; display: grid; place-content: center; width: 1.6rem; height: 1.6rem; min-height: 0; padding: 0; translate: -50% -50%; border: 2px solid #3a2605; border-radius: 50%; background: var(--gold); color: #3a2605; font-weight: 700; cursor: grab; touch-action: none; }
/* Each name has a dark plate, so that it's as clear over ice or salt as over the sea. */
.name { position: absolute; translate: -50% -50%; color: #fff; font: clamp(7px, 1.15cqw, 15px) var(--font-heading); letter-spacing: 0.08em; padding: 0 0.3em 0 0.38em; border-radius: 0.3em; background: #0b1a2bb3; white-space: nowrap; pointer-events: none; }
.name.water { font-style: italic; }
.headline { position: absolute; top: 0.4rem; inset-inline: 1rem; display: grid; grid-template-columns: 1fr auto 1fr; align-items: baseline; gap: 1rem; font-family: var(--font-heading); text-shadow: 0 0 4px #0b1a2b; pointer-events: none; }
.headline p { margin: 0; }
#year { font-size: 1.5rem; font-variant-numeric: tabular-nums; white-space: nowrap; }
#news { font-size: 1.1rem; font-style: italic; }
#probe { position: absolute; bottom: 0; left: 0; margin: 0; padding: 0.2rem 1rem; border-top-right-radius: 4px; background: #0b1a2bcc; font-size: 0.82rem; font-variant-numeric: tabular-nums; pointer-events: none; }
.no-gpu { position: absolute; inset: 0; display: grid; place-content: center; margin: 0; font-size: 1.2rem; }
.toasts { --toasts-inset: auto auto 0.6rem 0.6rem; max-width: 17.3rem; }

.slice { grid-area: slice; position: relative; overflow: hidden; font-size: 0.72rem; user-select: none; }
.slice p { position: absolute; right: 0; bottom: 0; margin: 0; padding: 0.05rem 0.8rem; border-top-left-radius: 4px; background: #3d0f0acc; }
.slice b { position: absolute; top: 0.3rem; height: 30%; padding-left: 0.3rem; border-left: 1px solid; color: var(--gold); text-shadow: 0 0 3px black; }

.timeline { grid-area: timeline; padding: 0.5rem 1rem 0.4rem; }
/* Only the window's width sets the header's height, so that nothing jumps. The line keeps room for
   its longest words, and the keys keep theirs while the button stands in for them. */
.timeline header { display: flex; flex-wrap: wrap-reverse; gap: 0 1rem; }
.line, .legend { display: grid; align-items: center; }
.line > *, .line::after, .legend > * { grid-area: 1 / 1; }
.line { flex: 1 1 22rem; padding-block: 0.2rem; font-weight: 600; font-variant-numeric: tabular-nums; line-height: 1.25; }
.line::after { content: attr(data-longest); visibility: hidden; }
.legend { justify-items: end; height: 1.9rem; margin-left: auto; }
.keys { display: flex; gap: 1rem; }
.legend:has(button) .keys { visibility: hidden; }
#verdict { margin: 0; }
#verdict.joined { color: var(--gold); }
.key { color: var(--faint); font-size: 0.75rem; white-space: nowrap; }
.key::before { content: ""; display: inline-block; width: 0.9rem; height: 3px; margin-right: 0.35rem; vertical-align: middle; background: var(--tint); }
.sea { --tint: #5fb4e0; }
.hollow { --tint: var(--ember); }
.bridge { --tint: var(--gold); }
.key.flood::before { width: 0.6rem; height: 0.6rem; }
.key.flood::before, .mark { background: var(--lake); clip-path: polygon(0 100%, 50% 0, 100% 100%); }

.track { position: relative; display: grid; grid-template-rows: 3.6rem 1.15rem 1.15rem; }
.track svg { width: 100%; height: 100%; background: #0e2238; }
.track polygon { fill: #1d5a86; opacity: 0.55; }
.track polyline { fill: none; stroke: var(--tint); stroke-width: 1.6px; vector-effect: non-scaling-stroke; }
.shores { position: absolute; inset: 0 0 auto; height: 3.6rem; }
.shores span { position: absolute; width: 7px; height: 7px; translate: -50% -50%; border-radius: 50%; }
.bridges { position: relative; margin: 0; padding: 0; list-style: none; background: #142c46; }
.bridges li { position: absolute; inset-block: 0; min-width: 3px; container-type: inline-size; overflow: hidden; border-radius: 2px; background: var(--gold); color: #3a2605; font-size: 0.72rem; font-weight: 600; line-height: 1.15rem; text-align: center; white-space: nowrap; }
@container (max-width: 6.2rem) { .bridges span { opacity: 0; } }
.years { position: relative; overflow: hidden; color: var(--faint); font-size: 0.7rem; }
.years span { position: absolute; padding-left: 0.25rem; border-left: 1px solid var(--rule); }
.cursor { position: absolute; top: 0; bottom: 1.15rem; width: 2px; margin-left: -1px; background: var(--ink); }
.track input { position: absolute; inset: 0 -8px; width: calc(100% + 16px); max-width: none; height: 100%; margin: 0; opacity: 0; cursor: ew-resize; }
.mark { position: absolute; bottom: 2.3rem; width: 0.8rem; height: 0.9rem; min-height: 0; padding: 0; translate: -50%; border: 0; border-radius: 0; }
.mark:hover, .mark:focus-visible { background: var(--ink); }
.track:has(input:focus-visible) { outline: 2px solid var(--ice); }

@media (max-width: 760px) {
  main { display: flex; flex-direction: column; height: auto; }
  .chart { height: 62vw; }
  .slice { height: 7rem; }
  .slice p { font-size: 0.58rem; line-height: 1.1; }
  .headline { grid-template-columns: 1fr auto; }
  #year { font-size: 1rem; }
  #news, #probe { font-size: 0.78rem; }
  .line { flex-basis: 100%; }
  .keys { display: none; }
  .pin { width: 1.35rem; height: 1.35rem; font-size: 0.8rem; }
}
