@import "stet/look";

@palette { color: #d97706; gray: warm; buttons: ink }

:root {
  --radius: 8px;
  --paper: light-dark(#f6f3ee, #141210);
  --night: #1c1917;
  --lamp: #fbbf24;
  --diesel: light-dark(#0f766e, #5eead4);
  --diesel-wash: light-dark(#e3f5f1, #10302c);
  --hatch: repeating-linear-gradient(135deg, light-dark(#00000012, #ffffff16) 0 2px, transparent 2px 8px);
}

html, body { background: var(--paper) }
body { font-variant-numeric: tabular-nums }

/* The frame */

.masthead { display: flex; flex-wrap: wrap; align-items: center; gap: .25rem 1rem; padding: .85rem 1.5rem; background: var(--night); color: #fafaf9 }
.masthead h1 { display: flex; align-items: center; gap: .5rem; margin: 0; font-size: 1.15rem; color: inherit }
.masthead h1 svg { color: var(--lamp) }
.masthead p { margin: 0; color: #c9c3bd }
.masthead button { margin-left: auto; background: #ffffff1a; color: inherit }

.example-strip { display: flex; flex-wrap: wrap; align-items: center; justify-content: center; gap: .3rem .9rem; padding: .4rem 1rem; background: #fde596; color: var(--night) }
.example-strip p { margin: 0 }
.example-strip button { background: #fffaeb; color: inherit }

.workspace { display: grid; grid-template-columns: 22rem minmax(0, 1fr); gap: 1.25rem; max-width: 96rem; margin-inline: auto; padding: 1.5rem }
.workspace > * { display: grid; grid-template-columns: minmax(0, 1fr); gap: 1rem; align-content: start }

.panel { display: grid; grid-template-columns: minmax(0, 1fr); gap: 1rem; padding: 1.25rem; border: 1px solid var(--border); border-radius: 12px; background: var(--card) }

.panel h2 { margin: 0; font-size: 1rem }
.panel p { margin: 0 }
.panel > header { display: flex; flex-wrap: wrap; align-items: center; gap: .5rem }
.panel > header > :is(h2, hgroup) { flex: 1 }

.to-inputs { display: none }
.missing { justify-items: center; gap: .5rem; padding-block: 6rem; background: var(--hatch), var(--card); text-align: center }
.missing svg { width: 2.5rem; height: 2.5rem; color: var(--primary-text) }

/* The inputs */

.step { gap: .8rem; padding: 1rem }
.step-number { display: grid; place-items: center; width: 1.5rem; height: 1.5rem; border: 1.5px dashed var(--muted-foreground); border-radius: 50%; font-size: .8rem; font-weight: 700 }
.step-number.done { border: 0; background: var(--lamp); color: var(--night) }
.choices { display: grid; gap: .35rem; margin: 0 }
.choices small { color: var(--muted-foreground) }

.warning-note { display: flex; gap: .5rem; padding: .55rem .7rem; border-radius: var(--radius); background: light-dark(#fdf1d3, #3a2c0c); color: light-dark(#6b3f05, #fde596); overflow-wrap: anywhere }
.warning-note svg { flex: none; margin-top: .15em }
.warning-note p { margin: 0 }

.notice { display: grid; grid-template-columns: minmax(0, 1fr); gap: .4rem; padding-top: .5rem; border-top: 1px solid var(--border) }
.notice header { display: flex; align-items: center }
.notice h3 { flex: 1; margin: 0; font-size: .9rem }
.notice h3 small { margin-left: .25rem; color: var(--muted-foreground); font-weight: 400 }
.notice blockquote { display: -webkit-box; -webkit-box-orient: vertical; -webkit-line-clamp: 2; overflow: hidden; margin: 0; padding: 0; border: 0; color: var(--muted-foreground); font-size: .8rem }
.statements { display: grid; gap: .3rem; margin: 0; padding: 0; list-style: none; font-size: .82rem }
.statements:empty { display: none }
.statements li { display: grid; grid-template-columns: 5.3rem 1fr; align-items: baseline; gap: .5rem; margin: 0 }
.statements .chip { padding-inline: 0; text-align: center }

.diesel-part { display: grid; grid-template-columns: minmax(0, 1fr); gap: .25rem; padding-top: .5rem; border-top: 1px solid var(--border) }
.diesel-part h3 { flex: 1; margin: 0; font-size: .9rem }
.diesel-part header, .entry { display: flex; align-items: center }
.deliveries { max-height: 15rem; overflow-y: auto }
.entry > span { flex: 1 }
.entry small { margin-left: .25rem; color: var(--muted-foreground) }

.fuel-facts { display: flex; flex-wrap: wrap; justify-content: space-between; gap: .5rem; margin: 0 }
.fuel-facts dt { color: var(--muted-foreground); font-size: .78rem; font-weight: 400 }
.fuel-facts dd { margin: 0; font-weight: 600 }
label.slider { gap: .15rem; font-weight: 400 }
.period { --gap: .5rem }
.period form { display: flex; flex-direction: row; gap: .5rem; width: auto }
.period :is(input, select) { width: auto }
.panel .sheet-title { min-width: 14rem; font-size: 1.15rem }

.weekdays { display: flex; flex-wrap: wrap; gap: .35rem .9rem; margin: 0 }
.field-pair { display: grid; grid-template-columns: repeat(2, minmax(0, 1fr)); gap: .5rem .75rem; align-items: end }
.field-pair > small { grid-column: 1 / -1; color: var(--muted-foreground) }
.read-as { display: grid; gap: .5rem; align-content: start; min-height: 6.5rem; padding: .75rem; border-radius: var(--radius); background: var(--paper) }
.read-as :is(h3, p) { margin: 0; font-size: .875rem }
.read-as .statements { font-size: .875rem }
textarea.notice-text { min-height: 7rem; max-height: 40vh }

dialog.editor { width: 40rem; max-width: calc(100vw - 1.5rem) }
dialog.editor.wide { --code-min-height: min(45vh, 24rem); --code-max-height: min(45vh, 24rem); width: 62rem }
dialog.editor form { grid-template-columns: minmax(0, 1fr); max-width: none }
dialog.editor footer .ghost { margin-inline-end: auto }

/* A stage has the same color wherever it's shown. */

.shade { background: var(--shade); color: var(--on-shade, #3b2405) }
.shade--1 { background: var(--hatch), var(--muted); color: var(--foreground) }
.shade-0 { --shade: #cfe8d2; --on-shade: #14421d }
.shade-1 { --shade: #fdf3c4 }
.shade-2 { --shade: #fde596 }
.shade-3 { --shade: #fccb7c }
.shade-4 { --shade: #f9a867 }
.shade-5 { --shade: #f58660 }
.shade-6 { --shade: #cb3f35; --on-shade: #fff }
.shade-7 { --shade: #a12444; --on-shade: #fff }
.shade-8 { --shade: #6f1a54; --on-shade: #fff }
.chip.shade { display: inline-block; flex: none; padding: .1rem .5rem; border-radius: 5px; font-size: .78rem; font-weight: 600; white-space: nowrap }

/* Right now, and the totals */

.now-banner { display: flex; flex-wrap: wrap; align-items: center; gap: .4rem .8rem; padding: .85rem 1.25rem; border-radius: 12px; background: light-dark(var(--night), #2b2622); color: #e7e5e4 }
.now-banner p { flex: 1 1 16rem; margin: 0; font-size: 1rem }
.now-banner b { color: var(--lamp) }
.now-banner time { color: #c9c3bd; font-size: .85rem }

.totals { display: grid; grid-template-columns: repeat(4, auto); gap: 1rem; margin: 0 }
.totals > div { padding-top: 0; border: 0 }
.totals dt + dd { font-size: clamp(1.25rem, 2vw, 1.7rem); white-space: nowrap }

/* The charts */

.chart { --label-width: 5.25rem; display: grid; gap: .45rem }
.chart-row { display: grid; grid-template-columns: var(--label-width) minmax(0, 1fr); align-items: center; gap: .5rem; break-inside: avoid }
.chart-row small { color: var(--muted-foreground); white-space: nowrap }
.chart-row.today > span > * { color: var(--primary-text) }
.lanes { position: relative; border-radius: 5px; background: linear-gradient(90deg, var(--border) 1px, transparent 0) 0 0 / 12.5% 100%, var(--paper) }
.lane { position: relative; height: 1.9rem }
.lane.stages { height: 1.05rem; overflow: hidden; border-radius: 5px 5px 0 0 }
.lane.hours { height: 1rem; color: var(--muted-foreground); font-size: .72rem }
.lane.hours span { position: absolute }
.lane.hours i { font-style: normal }

.bar { position: absolute; inset-block: 4px; display: flex; align-items: center; justify-content: center; overflow: hidden; container-type: inline-size; border-radius: 4px; font-size: .66rem; line-height: 1; white-space: nowrap }
.bar.from-before { border-start-start-radius: 0; border-end-start-radius: 0 }
.bar.runs-on { border-start-end-radius: 0; border-end-end-radius: 0 }
.stages .bar { inset-block: 0; justify-content: start; border-radius: 0; font-weight: 600 }
.stages .bar span { padding-left: .35rem }
.bar.blind { inset-block: 0; border-radius: 0; background: var(--hatch) }
.outage { background: light-dark(#26221f, #e7e5e4); color: light-dark(#fff, #1c1917) }
.ghost-run { border: 1.5px dashed var(--muted-foreground) }
.running { background: light-dark(#7cb8ec, #3b82c4) }

/* A bar too narrow for its words goes without, and still has its tooltip. */
@container (width < 2.9rem) { .stages .bar span { display: none } }
@container (width < 3.9rem) { .lane:not(.stages) .bar span { display: none } }

.now { position: absolute; inset-block: -3px; width: 2px; margin-left: -1px; background: #e11d48; pointer-events: none }
.now::before { content: ""; position: absolute; top: -4px; left: -3px; width: 8px; height: 8px; border-radius: 50%; background: inherit }
.refuel-mark { position: absolute; top: 50%; display: grid; padding: 3px; translate: -105% -50%; border-radius: 50%; background: var(--diesel-wash); color: var(--diesel) }
.refuel-mark svg { width: .9rem; height: .9rem }

.chart-panel { display: grid; grid-template-columns: minmax(0, 1fr); gap: .9rem; margin: 0; padding: 0 }
.working { gap: .25rem; font-size: .8rem }
.working .days { --gap: .3rem; margin-bottom: .5rem }
.working .days [aria-pressed=true] { background: var(--foreground); color: var(--card) }
.working h3 { margin: .7rem 0 .2rem; font-size: .875rem }
.working h3 small { color: var(--muted-foreground); font-size: inherit; font-weight: 400 }
.working .chart-row:not(.outcome) > span { color: var(--muted-foreground) }
.working .outcome > span { font-weight: 700 }
.working .lane:is(.stages, .thin) { height: 1.25rem; border-radius: 5px }
.listed { border: 1px solid var(--muted-foreground) }

/* A slot's shed part lies over the slot, which has the tooltip and the focus. */
.slot-lane .outage { pointer-events: none }
.stages .bar:focus-visible { outline: 2px solid currentColor; outline-offset: -3px }

.tank { position: relative; height: 18rem; margin: 1rem 0 1.4rem 4.25rem; background: var(--paper); font-size: .78rem }
.tank svg { position: absolute; inset: 0; width: 100%; height: 100%; overflow: visible }
.tank svg * { vector-effect: non-scaling-stroke }
.tank polygon { fill: var(--diesel); opacity: .14 }
.tank polyline { fill: none; stroke: var(--diesel); stroke-width: 2; stroke-linejoin: round }
.tank line { stroke: #e11d48; stroke-dasharray: 5 4 }
.tank small { color: var(--muted-foreground); font-size: inherit; white-space: nowrap }
.tank .level { position: absolute; right: calc(100% + .5rem); display: grid; translate: 0 -50%; text-align: right }
.tank .day { position: absolute; inset-block: 0; right: -.75rem; overflow-x: clip; border-left: 1px solid var(--border) }
.tank .day small { position: absolute; top: calc(100% + .25rem); line-height: 1.1; white-space: normal }

.legend { display: flex; flex-wrap: wrap; gap: .3rem 1.1rem; margin: 0; padding: 0; list-style: none; color: var(--muted-foreground); font-size: .78rem }
.legend li { display: flex; align-items: center; gap: .35rem; margin: 0 }
.legend i { width: 1.1rem; height: .7rem; border-radius: 3px }
.legend .diesel svg { color: var(--diesel) }

/* Changes */

.changes { gap: .7rem }
.changes > header > h2 { flex: 1 0 auto }
.changes ul { display: grid; gap: .35rem; margin: 0; padding: 0; list-style: none }
.changes ul:empty { display: none }
.changes li { display: grid; grid-template-columns: 4.8rem 1fr; align-items: baseline; gap: .6rem; margin: 0 }
.changes .refuelling { color: var(--diesel); font-weight: 600 }
.changes .badge { justify-content: center }
.changes .dropped span + span { color: var(--muted-foreground); text-decoration: line-through }

/* The run sheet */

.basis { font-size: .8rem }
.run-table { --row-background: var(--card) }

/* On a phone each row is a card, whose cells keep their labels in their padding. */
@media print, (width > 48rem) { .run-table :is(th, td) { padding: .4rem .6rem } }

.outages span { white-space: nowrap }
.run-table td { white-space: nowrap }
.run-table td:nth-child(4) { white-space: normal }
.run-table .note-row td { white-space: normal }
.note-row p { display: flex; gap: .6rem; margin: 0 }
.note-row button { flex: none; align-self: center; margin-block: -.25rem; margin-left: auto }
.note-row svg { flex: none; margin-top: .15em }
:is(.kind-refuel, .kind-top_up, .kind-order, .kind-delivery) td { background: var(--diesel-wash); color: var(--diesel) }
.kind-short td { background: light-dark(#fde8e8, #3d1518); color: light-dark(#9f1239, #fda4af) }
.kind-unknown td, .kind-unlisted td { background: var(--hatch) }

/* On paper, there's just the sheet and what explains it. */

@media print {
  html, body { background: none; font-size: 12px }
  aside, button, .now-banner, .now, .period, .masthead p, [role=tablist] { display: none !important }
  .masthead { padding: 0 0 .5rem; background: none; color: inherit }
  .workspace { display: block; padding: 0 }
  .panel { padding: .75rem 0 0; border-width: 1px 0 0; border-radius: 0 }
  .chart, .legend, .tank, .note-row, .badge { print-color-adjust: exact }
  .run-table :is(th, td) { height: auto; padding-block: .3rem }
}

/* On a narrow screen the inputs go below the sheet, once there is one. */

@media screen and (width < 70rem) {
  .workspace { grid-template-columns: minmax(0, 1fr); padding: 1rem }
  .workspace > aside { grid-template-columns: repeat(auto-fit, minmax(min(19rem, 100%), 1fr)); align-items: start }
  .workspace .to-inputs { display: flex }
  .workspace:has(.totals) > aside { order: 1 }
}

@media screen and (width <= 48rem) {
  .masthead { padding-inline: 1rem }
  .masthead p, .lane.hours i { display: none }
  .workspace { padding: .6rem }
  .panel { padding: .85rem }
  .totals { grid-template-columns: 1fr 1fr }
  .chart { --label-width: 2.6rem }
  .chart-row small { display: block; font-size: .7rem }
  .run-table .note-row { padding-block: 0 }
  .run-table .note-row td { width: 100%; padding: .6rem; font-weight: 400 }
  .working { --label-width: 4.6rem }
}
