@import "stet/look";

@palette { color: #d97706; gray: warm; buttons: ink }

:root {
  --radius: 8px;
  --paper: light-dark(#f6f3ee, #141210);
  --night: #1c1917;
  --lamp: #fbbf24;
  --diesel: light-dark(#0f766e, #5eead4);
  --diesel-wash: light-dark(#e3f5f1, #10302c);
  --hatch: repeating-linear-gradient(135deg, light-dark(#00000012, #ffffff16) 0 2px, transparent 2px 8px);
}

body { background: var(--paper); font-variant-numeric: tabular-nums }

/* The frame */

.masthead { display: flex; flex-wrap: wrap; align-items: center; gap: .25rem 1rem; padding: .85rem 1.5rem; background: var(--night); color: #fafaf9 }
.masthead h1 { display: flex; align-items: center; gap: .5rem; margin: 0; font-size: 1.15rem; color: inherit }
.masthead h1 svg { color: var(--lamp) }
.masthead p { margin: 0; color: #c9c3bd }

.workspace { max-width: 96rem; margin-inline: auto; padding: 1.5rem }
.workspace > * { display: grid; grid-template-columns: minmax(0, 1fr); gap: 1rem; align-content: start }

/* The run sheet */

.run-table td { white-space: nowrap }
.run-table td:nth-child(4) { white-space: normal }
.run-table .note-row td { white-space: normal }
.note-row p { display: flex; gap: .6rem; margin: 0 }
.note-row svg { flex: none; margin-top: .15em }
.kind-refuel td, .kind-top_up td { background: var(--diesel-wash); color: var(--diesel) }
.kind-unknown td, .kind-unlisted td { background: var(--hatch) }
