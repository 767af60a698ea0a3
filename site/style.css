@import "stet/look";

@palette { color: #a6e85a; gray: cool }

:root {
  --font-size: 14px;
  --climbing: #c4f25e;
  --straggling: #2f9c8a;
  --fooled: #ff6f7d;
  --arrived: #ffd876;
  --in-maze: #3f62d9;
  --in-reservoirs: #62c8ff;
  --consumed: #3a4256;
}

.lab {
  display: grid;
  grid-template: "header bench notebook" auto "aside bench notebook" minmax(0, 1fr) / clamp(16.5rem, 18vw, 20rem) minmax(0, 1fr) clamp(20rem, 23vw, 26rem);
  gap: 1rem 1.25rem;
  height: 100dvh;
  padding: 1rem 1.25rem;
  background: #070a12;
}

.lab > header { grid-area: header; display: block; }
.lab > header h1 { margin: 0.3rem 0 0.5rem; font: italic 1.7rem/1.15 Georgia, serif; }
.lab > header p { margin: 0; color: var(--muted-foreground); }
.lab > aside { grid-area: aside; display: flex; flex-direction: column; gap: 1.1rem; overflow-y: auto; }

.bench { grid-area: bench; display: flex; flex-direction: column; min-height: 0; }
.bench [role=tablist] { flex: none; }
.bench [role=tabpanel] { flex: 1; display: flex; flex-direction: column; gap: 0.5rem; min-height: 0; padding: 0.5rem 0 0; }

.question { display: flex; align-items: center; justify-content: space-between; gap: 1rem; min-height: 2rem; }
.question p { margin: 0; }

/* The dish is as large as its stage allows, and has the grid's 208 by 128 tiles. */
.stage { flex: 1; display: grid; place-items: center; container-type: size; }
.dish {
  --tile: min(100cqw / 208, 100cqh / 128);
  --width: calc(208 * var(--tile));
  --height: calc(128 * var(--tile));
  position: relative;
  width: var(--width);
  height: var(--height);
  overflow: hidden;
  border-radius: 14px;
}
.dish canvas { position: absolute; width: 100%; height: 100%; cursor: crosshair; touch-action: none; }

.hatching { position: absolute; width: calc(208 * var(--tile)); max-width: none; height: calc(128 * var(--tile)); pointer-events: none; }
.hatching rect { fill: #ffc2c850; }
.hatching path { fill: url(#hatching); }

.pin, .notice { position: absolute; pointer-events: none; user-select: none; }
.pin {
  --left: calc(var(--x) * var(--tile));
  --top: calc(var(--y) * var(--tile));
  left: var(--left);
  top: var(--top);
  translate: -50% -50%;
  white-space: nowrap;
  border-radius: 99rem;
  font-size: clamp(9px, 2.5 * var(--tile), 14px);
}

/* page/labels.stet moves these from where they are pinned, and sets --margin. */
.label { padding: 0 0.5em; color: #ffc2c8; background: #070a12d0; font-variant-numeric: tabular-nums; }
.label.spared { color: #9fe3c8; }
.start { display: grid; place-content: center; width: calc(10 * var(--tile)); min-width: min-content; aspect-ratio: 1; color: var(--climbing); border: 1px dashed; }
.brush { width: calc(2 * var(--reach) * var(--tile)); aspect-ratio: 1; border: 1px solid #fff9; }
.notice {
  --inset: clamp(var(--margin), var(--width) / 60, 1rem);
  left: 50%;
  top: var(--inset);
  translate: -50%;
  width: max-content;
  max-width: calc(100% - 2 * var(--margin));
  margin: 0;
  padding: 0.2em 1em;
  font-size: clamp(9px, var(--width) / 25, 1em);
  text-align: center;
  text-wrap: balance;
  border-radius: 1rem;
  background: #070a12d0;
}
#dish-keys { top: auto; bottom: var(--inset); }
#dish:not(:focus-visible) ~ #dish-keys { display: none; }
#dish:focus-visible { outline-offset: -2px; border-radius: inherit; }

.controls { display: flex; flex-wrap: wrap; align-items: center; justify-content: space-between; gap: 0.5rem 1rem; }
.controls .tools { display: flex; flex-wrap: wrap; align-items: center; justify-content: center; gap: 0.25rem; }
.controls .main { min-width: 12rem; }
.controls .icon[aria-pressed=true] { color: var(--climbing); }
.clock { color: var(--muted-foreground); }

.settings { display: flex; flex-wrap: wrap; gap: 0.25rem 0.75rem; margin-top: 0.5rem; }
.settings span { display: block; font-size: 0.8rem; color: var(--muted-foreground); }
.settings button { padding-inline: 0.5rem; }
.settings [aria-pressed=true]:disabled { opacity: 1; }

/* This always has a line to itself, so that the dish doesn't move when the conditions lock. */
.settings p { display: flex; align-items: center; gap: 0.4rem; width: 100%; margin: 0; font-size: 0.8rem; color: var(--muted-foreground); }

.tally h2 { display: flex; justify-content: space-between; margin: 0; font-size: 1rem; }
.tally output, .tally dd { font-variant-numeric: tabular-nums; }
.tally .bar { display: flex; height: 6px; margin: 0.4rem 0; border-radius: 3px; overflow: hidden; background: #161b29; }
.tally .bar div { background: var(--swatch); }
.tally dl { display: block; margin: 0; }
.tally dl div { display: flex; align-items: center; gap: 0.5rem; }
.tally dl div::before { content: ""; width: 0.55rem; height: 0.55rem; border-radius: 50%; background: var(--swatch); }
.tally dt { flex: 1; font-weight: normal; color: var(--muted-foreground); }
.tally dd { margin: 0; }

.magnifier { flex: 1; display: flex; flex-direction: column; gap: 0.4rem; }
.magnifier h2 { margin: 0; font-size: 1rem; }
.magnifier canvas { flex: 1 1 0; width: 100%; min-height: 8rem; max-height: 20rem; border-radius: 10px; }
.magnifier dl { display: flex; justify-content: space-between; margin: 0; }
.magnifier dl div { display: flex; align-items: baseline; gap: 0.4rem; width: 48%; white-space: nowrap; }
.magnifier dt { font-weight: normal; color: var(--muted-foreground); }
.magnifier dd { margin: 0; font-variant-numeric: tabular-nums; }
.magnifier p { margin: 0; color: var(--muted-foreground); }
.magnifier canvas + p { margin-bottom: 1.9rem; }

.notebook { grid-area: notebook; display: flex; flex-direction: column; gap: 0.5rem; min-height: 0; }
.notebook header { display: flex; align-items: center; justify-content: space-between; }
.notebook h2 { margin: 0; font-size: 1rem; }
.shelf { position: relative; overflow-y: auto; }

.arrivals { flex: none; width: 100%; max-width: 26rem; font-size: 11px; }
.arrivals text { fill: var(--muted-foreground); text-anchor: middle; dominant-baseline: central; }
.arrivals .shares text { text-anchor: end; }
.arrivals .shares line { stroke: #232a3c; }
.number-badge circle { fill: #070a12; stroke: currentColor; }
.number-badge text { fill: currentColor; font-size: 10px; font-weight: 600; }
.trace { fill: none; stroke: currentColor; stroke-width: 2; stroke-linejoin: round; }
.swatch { width: 30px; }

/* Each row of the table is drawn as a card, with its picture beside its figures. */
.records { font-size: 0.8rem; border: 0; }
.records :is(table, thead) { display: block; }
.records thead { position: absolute; width: 1px; height: 1px; overflow: hidden; clip-path: inset(50%); }
.records tbody { display: grid; grid-template-columns: repeat(auto-fill, minmax(17rem, 1fr)); gap: 0 1.5rem; }
.records tr { padding: 0.25rem 0 0.5rem; border: 0; border-top: 1px solid var(--border); }
.records tbody tr { display: grid; grid-template-columns: max-content minmax(0, 1fr) 7.5rem; align-content: start; gap: 0 0.6rem; }
.records td, .records td::before, .records tr::before, .records tr::after { all: unset; }
.records td { display: flex; align-items: center; line-height: 1.3; }
.records .run { grid-area: 1 / 1; min-height: 1.75rem; }
.records .run label { display: flex; align-items: center; gap: 0.4rem; }
.records .maze { grid-area: 1 / 2; font-weight: 600; }
.records .table-actions { grid-area: 1 / 3; justify-content: end; padding-right: 2px; color: var(--muted-foreground); }
.records .picture { grid-area: 2 / 1 / 8 / 3; }
.records .figure { grid-column: 3; justify-content: space-between; font-variant-numeric: tabular-nums; }
.records .figure::before { content: attr(data-label); color: var(--muted-foreground); }
.records .change { grid-area: 8 / 1 / 9 / 4; color: var(--arrived); }

.sketch { display: block; width: 100%; border-radius: 6px; background: #1a2030; }
.sketch .passages { fill: #2c4396; }
.sketch .reservoirs { fill: var(--in-reservoirs); }
.sketch text { font-size: 13px; font-weight: 600; text-anchor: middle; dominant-baseline: central; fill: #ffc2c8; stroke: #070a12; stroke-width: 3px; stroke-linejoin: round; paint-order: stroke; }

.climbing { --swatch: var(--climbing); }
.straggling { --swatch: var(--straggling); }
.fooled { --swatch: var(--fooled); }
.arrived { --swatch: var(--arrived); }
.in-maze { --swatch: var(--in-maze); }
.in-reservoirs { --swatch: var(--in-reservoirs); }
.consumed { --swatch: var(--consumed); }

/* On a tall stage the dish stands upright, as picture/lens.stet draws it. */
@container (orientation: portrait) {
  .dish {
    --tile: min(100cqw / 128, 100cqh / 208);
    --width: calc(128 * var(--tile));
    --height: calc(208 * var(--tile));
  }
  .pin { --left: calc(var(--y) * var(--tile)); --top: calc(var(--x) * var(--tile)); }
  .hatching { transform: matrix(0, 1, 1, 0, 0, 0); transform-origin: 0 0; }
}

/* With no room for a third column, the chart joins the figures, and the records go below. */
@media (max-width: 1179px) {
  .lab {
    grid-template: "header bench" auto "arrivals bench" auto "aside bench" 1fr "aside title" auto "aside shelf" minmax(14rem, auto) / 18rem minmax(0, 1fr);
    height: auto;
  }
  .bench { height: calc(100dvh - 2rem); }
  .lab > aside { contain: size; }
  .notebook { display: contents; }
  .notebook header { grid-area: title; }
  .arrivals { grid-area: arrivals; justify-self: center; height: 10rem; }
  .shelf { grid-area: shelf; }
}

/* On a small screen the bench fills the window, and the words and figures follow below it. */
@media (max-width: 900px) {
  .lab {
    grid-template: "header" auto "bench" auto "intro" auto "aside" auto "title" auto "arrivals" auto "shelf" auto / minmax(0, 1fr);
    gap: 0.25rem;
    padding: 0.5rem 0.75rem 1.5rem;
  }
  .lab > header { display: contents; }
  .lab > header h1 { margin: 0; font-size: 1.4rem; }
  .lab > header p { grid-area: intro; margin-top: 1rem; }
  .bench [role=tabpanel] { flex: none; height: max(100dvh - 6rem, 21.5rem); }
  .bench, .arrivals { height: auto; }
  .notebook header { margin-top: 1rem; }
  .lab > aside { margin-top: 1rem; contain: none; }
  .magnifier canvas { flex: none; height: 14rem; }
  .controls, .settings, .settings p { justify-content: center; }
}

@media (max-width: 480px) {
  .controls .segmented svg { display: none; }
}
