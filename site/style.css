@import "stet/look";

@palette { color: #1f4e5f; gray: warm }

:root {
  --font-heading: "Iowan Old Style", "Palatino Linotype", Palatino, Georgia, "Liberation Serif", serif;
  --panel-radius: 10px;
  --panel-shadow: 0 1px 2px rgb(60 45 20 / 0.06);
  --desk: light-dark(#f5f2ea, #161513);
}

h2, h3 { font-family: var(--font-heading); letter-spacing: 0 }

@media screen {
  html, body { background: var(--desk) }
}

/* The frame. */

.page { max-width: 112rem; margin: 0 auto; padding: 0 1.25rem 3rem }

.masthead { display: flex; flex-wrap: wrap; align-items: center; gap: 0.4rem; padding: 1rem 0 0.5rem }
.masthead hgroup { flex: 1; min-width: 0 }
.masthead h1 { margin: 0; font-size: 1.65rem; line-height: 1.15; overflow-wrap: anywhere }

.masthead hgroup p {
  margin: 0;
  color: var(--primary-text);
  font-size: 0.7rem;
  font-weight: 700;
  letter-spacing: 0.1em;
  text-transform: uppercase;
}

.screen-tabs { flex-wrap: wrap; row-gap: 0; margin-bottom: 0.75rem }
.page [role=tabpanel] { margin: 0; padding: 0 }

/* Each party's color. Its initials always go with it, so nothing rests on color alone. */

.party-blue { --party: light-dark(#2b5fb4, #82aef5) }
.party-red { --party: light-dark(#b5402f, #f0907f) }
.party-green { --party: light-dark(#2a7a45, #74c892) }
.party-amber { --party: light-dark(#996500, #e8b84f) }
.party-purple { --party: light-dark(#7547b0, #bd9bee) }
.party-teal { --party: light-dark(#0d7780, #5cc8d0) }
.party-pink { --party: light-dark(#b33a7c, #f092c4) }
.party-brown { --party: light-dark(#7d5436, #cfa584) }
.party-olive { --party: light-dark(#667114, #b8c45e) }
.party-slate { --party: light-dark(#4d5b6c, #a5b4c6) }
.party-none { --party: var(--muted-foreground) }

.party-tag {
  display: inline-block;
  flex: none;
  min-width: 2.1rem;
  padding: 0 0.2rem;
  border-radius: 4px;
  background: var(--party);
  color: var(--card);
  font: 700 0.65rem / 1.15rem var(--font-sans);
  text-align: center;
  print-color-adjust: exact;
}

.seat {
  display: inline-flex;
  align-items: center;
  gap: 0.2rem;
  height: auto;
  min-height: 1.5rem;
  padding: 0 0.4rem;
  border: 1px solid transparent;
  border-radius: 6px;
  background: color-mix(in srgb, var(--party) 13%, var(--card));
  box-shadow: none;
  font-size: 0.78rem;
  font-weight: 400;
  white-space: normal;
  overflow-wrap: anywhere;
}

.observers .seat { border: 1px dashed var(--party); background: none }
.seat.flagged { border-color: var(--destructive); color: var(--destructive) }
.seat.in-hand { outline: 2px solid var(--party) }
.seat.replaced { text-decoration: line-through; opacity: 0.6 }
.seat:hover { border-color: var(--party) }
.seat svg { width: 0.8rem; height: 0.8rem; margin: 0 }

/* Pieces that several screens use. */

.tagged { display: inline-flex; align-items: center; gap: 0.45rem }

/* A name is never cut off, since two may differ only at the end. */
.tagged, td.wrap, .committee-grid th, .allotment-table th:nth-child(n + 3) { white-space: normal; overflow-wrap: anywhere }

.row-buttons { display: inline-flex }
.row-buttons button.icon { margin-inline: 0 }

.dialog-title { display: flex; align-items: center; justify-content: space-between; gap: 1rem }
.dialog-title h2 { margin: 0; font-size: 1.3rem }

.panel {
  display: flex;
  flex-direction: column;
  gap: 0.6rem;
  min-width: 0;
  padding: 0.85rem;
  border: 1px solid var(--border);
  border-radius: var(--panel-radius);
  background: var(--card);
  box-shadow: var(--panel-shadow);
}

.panel :is(h2, h3, p) { margin: 0 }
.panel h2 { font-size: 1.2rem }

table, tr { --row-background: var(--card) }

.eyebrow {
  color: var(--muted-foreground);
  font: 700 0.68rem / 1.2 var(--font-sans);
  letter-spacing: 0.07em;
  text-transform: uppercase;
}

.held { color: var(--muted-foreground) }
.held b { color: var(--foreground) }
.held:is(.over, .short), .held:is(.over, .short) b { color: var(--destructive) }

.exact { white-space: nowrap }
.exact :is(sup, sub) { position: relative; font-size: 0.8em; line-height: 0; vertical-align: baseline }
.exact sup { top: -0.3em }
.exact sub { bottom: -0.12em }

/* A screen that's read from top to bottom. */
.sheet { display: flex; flex-direction: column; gap: 0.75rem; max-width: 80rem; margin: 0 auto }

.roomy { gap: 0.9rem; padding: clamp(0.85rem, 2vw, 1.25rem) }
.roomy > header { display: flex; flex-wrap: wrap; align-items: start; gap: 0.5rem }
.roomy > header hgroup { flex: 1 1 16rem }
.roomy > header h2 { font-size: 1.35rem }
.roomy > header p { max-width: 52rem; color: var(--muted-foreground); font-size: 0.875rem }

.inline-form { display: flex; flex-flow: row wrap; align-items: end; gap: 0.6rem; max-width: none }
.inline-form button { align-self: end }
.inline-form p { flex-basis: 100% }

@media print {
  .masthead, .screen-tabs { display: none }
  .page { padding: 0 }
}
