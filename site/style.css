@import "stet/look";
@palette { color: #ffc94d }

:root { --font-size: 14px; --font-heading: Georgia, "Times New Roman", serif; --gold: #ffc94d; }
html, body, main { margin: 0; height: 100%; overflow: hidden; background: #101113; }
main { position: relative; color: #eef1f5; font-variant-numeric: tabular-nums; }
canvas { position: fixed; inset: 0; width: 100%; height: 100%; touch-action: none; cursor: crosshair; }
.alert { position: fixed; top: 40%; left: 50%; translate: -50%; }

.masthead {
  position: fixed; inset: 0 0 auto; padding: 0.7rem 1.2rem;
  display: flex; flex-wrap: wrap; justify-content: space-between; gap: 0.3rem 1rem;
  pointer-events: none; text-shadow: 0 1px 4px #120a24;
}
.masthead h1 { font-size: 1.8rem; font-style: italic; line-height: 1.1; }
.masthead p { margin: 0; color: inherit; }
.controls { display: grid; justify-items: end; gap: 0.2rem; }
.controls button { pointer-events: auto; }

@media (max-width: 760px) {
  .masthead h1 { font-size: 1.4rem; }
  .controls { display: flex; align-items: center; gap: 0.7rem; font-size: 0.75rem; }
  .controls .segmented { flex: none; }
}
