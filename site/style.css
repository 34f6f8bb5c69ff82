@import "stet/look";
@palette { color: #ffc94d }

:root { --font-size: 14px; --font-heading: Georgia, "Times New Roman", serif; --gold: #ffc94d; --alarm: #ff6659; }
html, body, main { margin: 0; height: 100%; overflow: hidden; background: #101113; }
main { position: relative; color: #eef1f5; font-variant-numeric: tabular-nums; }
canvas { position: fixed; inset: 0; width: 100%; height: 100%; touch-action: none; cursor: crosshair; }
.alert { position: fixed; top: 40%; left: 50%; translate: -50%; }

.masthead {
  position: fixed; inset: 0 0 auto; padding: 0.7rem 1.2rem;
  display: flex; flex-wrap: wrap; justify-content: space-between; gap: 0.3rem 1rem;
  pointer-events: none; text-shadow: 0 1px 4px #120a24;
}
.masthead h1 { font-size: 1.8rem; font-style: italic; line-height: 1.1; }
.masthead p { margin: 0; color: inherit; }
.controls { display: grid; grid-template-columns: 1fr auto auto; justify-items: end; gap: 0.2rem 0.5rem; }
.controls > p { grid-column: 1 / -1; }
.masthead button, .waiting p { pointer-events: auto; }
.waiting { flex: 0 0 100%; }
.waiting p {
  display: inline-flex; align-items: center; gap: 0.7rem; padding: 0.25rem 0.3rem 0.25rem 0.7rem;
  background: #0c0e12d8; border: 1px solid var(--gold); border-radius: 10px;
}

.lettering span, .forecast { position: fixed; top: 0; left: 0; will-change: transform; translate: -50% -50%; white-space: nowrap; pointer-events: none; user-select: none; }
.lettering .depth { left: 0.6rem; translate: 0 -50%; font-size: 0.75rem; color: #8d939c; }
/* names.stet sizes each name for this font. Its border is drawn like its loop or station. */
.name, .forecast {
  box-sizing: border-box; display: flex; align-items: center; justify-content: center; gap: 2px;
  font: 600 11px/1 var(--font-sans); background: #0c0e12; border: 1px solid #ffffff40; border-radius: 8px;
}
.forecast { padding: 0.3rem 0.5rem; font-size: 12px; }
.weak { border: 1px dashed white; }
.cut_off { border: 1px dotted var(--alarm); }
.state { flex: none; width: 1em; height: 1em; color: white; stroke-width: 3.5; }
.cut_off .state { color: var(--alarm); }
.rumor {
  width: 1.9rem; border: 1px dashed; border-radius: 50%; color: #a3a9b3;
  font: italic 1.1rem/1.75rem var(--font-heading); text-align: center;
}
.crosshair {
  position: fixed; width: 25px; height: 25px; translate: -50% -50%; pointer-events: none; filter: drop-shadow(0 0 2px black);
  background: linear-gradient(white 0 0) 50% / 100% 2px no-repeat, linear-gradient(white 0 0) 50% / 2px 100% no-repeat;
}

.panel {
  position: fixed; bottom: 1rem; width: min(21rem, 26vw); padding: 0.8rem 1rem;
  display: grid; gap: 0.4rem; font-size: 0.85rem;
  background: #0c0e12d8; border: 1px solid #ffffff1c; border-radius: 10px;
}
.panel h2 { font: 600 0.75rem var(--font-sans); letter-spacing: 0.06em; color: var(--gold); }
.panel :is(p, ul) { margin: 0; padding: 0; list-style: none; }
.news { left: 3.6rem; pointer-events: none; }
.news li { padding: 0.3rem 0; font: 0.95rem/1.25 var(--font-heading); border-bottom: 1px solid #ffffff14; animation: breaking 6s; }
.news li:first-child { font-size: 1.25rem; }
.news small { font: 0.7rem var(--font-sans); white-space: nowrap; color: #98a0ab; }
@keyframes breaking { from { color: var(--gold); text-shadow: 0 0 14px var(--gold); } }

/* This matches the three zoom buttons, and goes beside them. */
.panel-switch { position: fixed; right: 7.25rem; bottom: 0.5rem; width: 2rem; height: 2rem; min-width: 0; min-height: 0; padding: 0; }

.inspector { right: 0.6rem; bottom: 3.6rem; max-height: calc(100dvh - 8rem); overflow-y: auto; }
.inspector li { display: flex; align-items: center; gap: 0.3rem; }
.inspector li span { flex: 1; }
.inspector li b { width: 1.2em; text-align: right; }
.permit { width: 0.65em; height: 0.65em; border-radius: 50%; background: var(--glow); box-shadow: 0 0 7px var(--glow); }
.retired .permit { background: none; box-shadow: 0 0 0 1px var(--gold); }
.memory { display: grid; grid-template-columns: repeat(8, 1fr); gap: 3px; }
.memory > * { height: 1.7rem; min-height: 0; min-width: 0; padding: 0; border-radius: 5px; background: var(--glow, #ffffff12); color: #08101a; text-align: center; }
.orders { display: flex; flex-wrap: wrap; gap: 3px; }
.orders button { flex: auto; padding-inline: 0.3rem; }
.glow-0 { --glow: #5cffb0; }
.glow-1 { --glow: #4fdcff; }
.glow-2 { --glow: #ff7ad9; }
.glow-3 { --glow: #b8ff5c; }
.glow-4 { --glow: #b49bff; }

.legend { width: min(36rem, 100vw - 1rem); max-width: none; padding: 0.9rem; font-size: 0.85rem; line-height: 1.35; pointer-events: auto; text-shadow: none; }
.legend dl { display: grid; grid-template-columns: auto 1fr; align-items: start; gap: 0.6rem 0.9rem; margin: 0; }
.legend dt, .sample { display: flex; align-items: center; gap: 0.4em; font-weight: 600; color: inherit; }
.legend dd { margin: 0; }
.legend button { margin-top: 0.7rem; }
.word { --glow: var(--gold); }
.sample { flex: 1; border-width: 0 0 2px; border-style: solid; }
.sample.weak { border-width: 0 0 2px; border-style: dashed; }
.sample.cut_off { border-width: 0 0 2px; border-style: dotted; border-color: white; }

@media (max-height: 480px) {
  .inspector .muted, .news li + li { display: none; }
  /* The panel has to scroll, so its buttons come first. */
  .memory { order: 1; }
}

@media (max-width: 760px) {
  .panel { bottom: 0.4rem; width: calc(50vw - 0.6rem); padding: 0.5rem; font-size: 0.7rem; }
  .inspector { right: 0.4rem; bottom: 4rem; max-height: calc(100dvh - 11rem); }
  .panel .muted { display: none; }
  .news { left: 0.4rem; }
  .news li:first-child { font-size: 0.95rem; }
  .news li + li { display: none; }
  .masthead h1 { font-size: 1.4rem; }
  .controls { display: flex; flex: 1; flex-wrap: wrap; align-items: center; gap: 0.2rem 0.7rem; font-size: 0.75rem; }
  .controls .segmented { flex: none; }
  /* The hint goes below the buttons if there's only a sliver beside them. */
  .controls > p { flex: 1 1 8.5rem; }
  .masthead hgroup { flex: 0 0 100%; }
  .legend-button { position: absolute; top: 0.4rem; right: 1.2rem; height: 1.9rem; min-height: 0; padding-block: 0; }
  .totals, .waiting, .legend { font-size: 0.75rem; }
}

/* The hint then fits on one line, above the buoy. */
@media (max-width: 380px) {
  .masthead { padding-inline: 0.6rem; }
  .legend-button { right: 0.6rem; }
}

/* In a small window the wait is shown over the title, where it hides no water. */
@media (max-width: 760px), (max-height: 480px) {
  .waiting { position: absolute; top: 0.2rem; left: 0.6rem; max-width: calc(100vw - 5.5rem); }
  .waiting p { padding-block: 1px; line-height: 1.15; background: #0c0e12; }
  .waiting button { min-height: 1.9rem; padding-block: 0; }
}
