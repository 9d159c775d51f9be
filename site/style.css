@import "stet/look";
@import "./styles/map.css";
@import "./styles/panel.css";
@import "./styles/dialogs.css";
@import "./styles/plan.css";
@import "./styles/sheet.css";

@palette { color: #c2500a; gray: warm }

:root {
  --font-size: 14px;
  --font-heading: "Iowan Old Style", "Palatino Linotype", Palatino, Georgia, serif;
  --first-service: #9d9bf0;
  --second-service: #f7cf5c;
  --both-services: #aab0b6;
  --cone: #ff7a1f;
  --vest: #c6f432;
  --alarm: #e5383b;
}

.console {
  display: grid;
  grid-template: auto minmax(0, 1fr) / minmax(0, 1fr) 390px;
  gap: 12px 16px;
  height: 100dvh;
  padding: 12px 16px 16px;
}

.top-bar {
  display: flex;
  flex-wrap: wrap;
  align-items: center;
  gap: 8px 16px;
  grid-column: 1 / -1;
}

.top-bar h1 {
  display: flex;
  align-items: center;
  gap: 8px;
  margin: 0;
  font-size: 1.35rem;
}

.top-bar h1 svg { color: var(--cone) }

.sermon { --gap: 4px; margin-inline-start: auto; white-space: nowrap }
.sermon span { margin-inline-end: 4px }
.clock-controls .primary { min-width: 7em }

.clock {
  margin: 0 4px;
  font-size: 1.7rem;
  font-weight: 700;
  font-variant-numeric: tabular-nums;
  line-height: 1;
}

/* The map is as large as it can be without being cut off. */
.stage { container-type: size }
.map-frame { width: min(100cqw, (100cqh - 90px) * 1080 / 752); margin-inline: auto }

/* Notices go over the patio, where they hide nothing that can be clicked. */
.toasts { --toasts-inset: auto auto 24px 24px }

.census {
  display: grid;
  grid-template-columns: 1fr 1fr;
  gap: 8px;
  margin-top: 8px;
}

.census section {
  padding: 7px 12px;
  border-radius: 10px;
  background: color-mix(in oklab, var(--paint) 18%, var(--background));
}

.census h2 {
  display: flex;
  align-items: center;
  gap: 6px;
  margin: 0;
  font: 600 0.9rem var(--font-sans);
}

.census h2::before {
  content: "";
  width: 22px;
  height: 11px;
  border-radius: 4px;
  background: var(--paint);
  box-shadow: 0 0 0 1px #0006;
}

.census ul { display: flex; justify-content: space-between; gap: 8px; margin: 2px 0 0; padding: 0; list-style: none }
.census li { margin: 0; color: var(--muted-foreground); font-size: 0.8rem; line-height: 1.15 }
.census strong { display: block; color: var(--foreground); font-size: 1.3rem; font-variant-numeric: tabular-nums }
.census .nobody strong { color: var(--muted-foreground); font-weight: 400 }

@media (width < 1200px) {
  .top-bar { column-gap: 4px }
}

/* In a narrow or a short window, everything is in one column, and the page scrolls. */
@media (width < 1000px), (height < 560px) {
  .console { display: flex; flex-direction: column; height: auto; padding: 10px }
  .stage { container-type: normal }
  .tab-body { overflow: visible }

  /* A swipe on a map that's zoomed in only pans it, so it leaves some of the page to scroll by. */
  .map-frame { width: min(100%, (100svh - 80px) * 1080 / 752) }
}

@media (width < 700px) {
  .top-bar { gap: 4px 8px }
  .top-bar h1 { flex: 1 0 80%; order: -2; font-size: 1.2rem }
  .help-button { order: -1 }
  .top-bar > .ghost:not(.icon) { padding-inline: 0; font-size: 0.9rem }
  .sermon { font-size: 0.9rem }
  .clock-controls { --gap: 4px; flex: 1 0 100%; justify-content: space-between }
  .clock-controls button { padding-inline: 8px }
  .census { grid-template-columns: 1fr }

  /* The warning matters more than the census, so it comes right after the map. */
  .stage { display: contents }
  .census { order: 1; margin-top: 0 }
}
