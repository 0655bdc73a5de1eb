@import "stet/look";

@palette { color: #a4431f; gray: warm }

:root {
  color-scheme: light;
  --paper: #f7f0df;
  --sheet: #fffbf1;
  --ink: #3a2c1e;
  --faded: #6f604b;
  --rule: #dccfb0;
  --clay: #a4431f;
  --danger: #a3161b;
  --leaf: #47652c;
  --radius: 5px;
  --font-heading: "Iowan Old Style", "Palatino Linotype", Georgia, "Liberation Serif", serif;
}

html, body { background: var(--paper); color: var(--ink); }
h1, h2, h3 { font-family: var(--font-heading); letter-spacing: 0; }
h1, h2, h3, p, ul, ol, dl, dd, figure { margin: 0; }
ul, ol { padding: 0; list-style: none; }
canvas { display: block; width: 100%; height: auto; }

.game { max-width: 1640px; margin-inline: auto; padding: 0 20px 16px; }

.masthead { display: flex; flex-wrap: wrap; align-items: center; gap: 10px 28px; padding-block: 12px; }
.masthead h1 { font-size: 1.6rem; line-height: 1.1; }
.byline { display: flex; align-items: baseline; gap: 12px; color: var(--faded); font-size: 0.8rem; }
.byline button { font-size: inherit; }

/* The field is as wide as it can be while it and the advice below it still fit the window. */
.season:has(.threat-marks) { --around-field: 216px; }
.season {
  display: grid;
  grid-template: "site messages" auto "site notebook" 1fr / minmax(0, max(560px, calc((100dvh - var(--around-field, 198px)) * 1000 / 740))) minmax(370px, 1fr);
  column-gap: 20px;
}

.season > .messages { grid-area: messages; }
.messages:empty { display: none; }
.message, .notices > * { display: flex; align-items: center; justify-content: space-between; gap: 8px; margin-bottom: 8px; padding: 5px 6px 5px 12px; border: 1px solid var(--clay); border-radius: 6px; background: #ffeccb; font-size: 0.9rem; line-height: 1.3; }

.field { position: relative; overflow: hidden; border-radius: 6px; box-shadow: 0 2px 10px #3a2c1e44; cursor: pointer; }
.field canvas + canvas { position: absolute; inset: 0; }
#chosen-square { position: absolute; scroll-margin: 4px; pointer-events: none; }

.accounts { display: flex; gap: 22px; margin-inline-start: auto; }
.accounts dt { color: var(--faded); font-size: 0.72rem; font-weight: 400; }
.accounts dd { color: var(--ink); font: 700 1.45rem/1.1 var(--font-heading); font-variant-numeric: lining-nums; }

.timeline { display: flex; flex: 1 1 394px; color: var(--faded); font-size: 0.68rem; line-height: 1.25; text-align: center; }
.timeline li { display: grid; flex: 1 1 0; min-width: 0; margin-inline: 1px; padding-top: 4px; border-top: 4px solid var(--rule); }
.timeline b { font-size: 0.8rem; }
.timeline .past { border-color: var(--faded); }
.timeline [aria-current="step"] { border-color: var(--clay); color: var(--clay); }

.season-buttons { display: flex; justify-content: space-between; gap: 8px; padding: 11px 14px; border-top: 1px solid var(--rule); }

dialog { background: var(--sheet); color: var(--ink); }
.guide { display: grid; gap: 12px; font-size: 0.95rem; }
.guide > * { margin: 0; outline: none; }
.number-box { width: 24rem; font-size: 0.95rem; }
.number-box .message { margin-bottom: 0; }
.news { display: grid; gap: 18px; font-size: 0.9rem; text-align: center; }
.news > * { margin: 0; }
dialog.news h2 { color: var(--clay); font-size: 3.6rem; line-height: 1; }
.lead { font: 1.2rem/1.4 var(--font-heading); }
.threat { color: var(--danger); font-weight: 600; }
.figures { display: flex; justify-content: space-around; gap: 12px; padding-block: 10px; border-block: 1px solid var(--rule); text-align: center; }
.figures dt { color: var(--faded); font-size: 0.78rem; font-weight: 400; }
.figures dd { color: var(--ink); font: 700 1.8rem/1.2 var(--font-heading); }

/* The notebook */
.notebook { grid-area: notebook; display: flex; flex-direction: column; border: 1px solid var(--rule); border-radius: 6px; background: var(--sheet); font-size: 0.9rem; }
.notebook h2 { font-size: 1.3rem; line-height: 1.2; }
.notebook h3, .dig-panel h3 { font-size: 1.05rem; line-height: 1.25; }
.notebook small, .dig-panel small { color: var(--faded); font: 400 0.78rem/1.3 var(--font-sans); }

.notebook [role="tablist"] { flex: none; padding-inline: 14px; }
.leaf { display: grid; flex: 1 1 0; gap: 8px; align-content: start; margin: 0; padding: 12px 14px; overflow-y: auto; }

.welcome { display: grid; gap: 18px; padding: 14px 8px; font: 1.1rem/1.4 var(--font-heading); }
.welcome h2 { font-size: 2rem; line-height: 1.1; }
.welcome ol { display: grid; gap: 10px; padding-inline-start: 1.3em; list-style: decimal; }
.welcome b, .welcome ::marker { color: var(--clay); }
.prompt { padding-top: 14px; border-top: 1px solid var(--rule); font-style: italic; }

.advice { display: flex; align-items: center; justify-content: space-between; gap: 12px; min-height: 60px; padding: 8px 14px; border: 1px solid var(--rule); border-radius: 6px; outline: none; background: var(--sheet); }
.advice p { font: italic 1.1rem/1.25 var(--font-heading); }
.has-paper { border-color: var(--clay); background: #ffeccb; animation: appear 0.4s; }
.has-paper p { font-style: normal; font-weight: 700; }

.leaf h4 { margin: 4px 0 -4px; color: var(--clay); font: 700 1rem/1.25 var(--font-heading); }
.papers { outline: none; }
.papers li { display: grid; grid-template-columns: 1fr auto; align-items: center; gap: 1px 12px; padding-block: 6px; border-top: 1px solid var(--rule); line-height: 1.3; }
.papers small { grid-column: 1 / -1; }
.papers small.gone { color: var(--clay); }
.papers small.have { color: var(--leaf); }

.jar { display: grid; gap: 4px; padding-block: 8px; border-top: 1px solid var(--rule); }
.jar h3 svg { margin-inline-end: 5px; fill: var(--earth); }
.tests { display: flex; flex-wrap: wrap; align-items: center; gap: 4px 10px; }
.jars { outline: none; }
.catalog td { white-space: normal; }
.leaf .message { margin: 0; border-color: var(--leaf); background: #eef3df; animation: appear 0.4s; }

.strata { border: 1px solid var(--rule); border-top: 5px solid #c7a443; outline: none; }
.stratum { display: grid; gap: 4px; padding: 7px 10px 8px; border-left: 14px solid var(--earth); background: color-mix(in srgb, var(--earth) 16%, var(--sheet)); }
.stratum + .stratum { box-shadow: 0 -1px var(--rule); }
.stratum.gone { background: none; border-image: repeating-linear-gradient(135deg, var(--earth) 0 1.5px, transparent 1.5px 6px) 14; }
.dig-panel { outline: none; font-size: 0.9rem; }
.dig-panel > :is(.stratum, p) { margin-top: 6px; }
.dig-panel .protection { margin-top: 2px; }
.dig-panel .stratum { gap: 2px; border-radius: 6px; }
.layer-ruin { --earth: #a5825a; }
.layer-villa { --earth: #a9603f; }
.layer-farm { --earth: #5c4733; }
.record { color: var(--faded); font-size: 0.8rem; }
.record.threat { color: var(--danger); font-weight: 400; }
.standing { font-size: 0.8rem; font-weight: 600; }
.protected { color: var(--leaf); }
.found:empty { display: none; }
.found li { display: flex; align-items: center; gap: 6px; color: var(--clay); font-weight: 600; animation: appear 0.5s; }

.signals, .legend p { display: flex; flex-wrap: wrap; gap: 0 12px; color: var(--faded); font-size: 0.78rem; }
.site { grid-area: site; display: grid; gap: 6px; align-content: start; }
.unknown { font-style: italic; }
.signal-large, .signal-small, .signal-organic { font-weight: 700; }
.signal-large { color: var(--ink); }
.signal-small { color: #1f66a8; }
.signal-organic { color: #336b1e; }
.signal-large::before { content: "■ "; }
.signal-small::before { content: "▲ "; }
.signal-organic::before { content: "● "; }
.looked-for { font-weight: 400; }
.looked-for::before { content: ""; display: inline-block; width: 15px; margin-inline-end: 4px; border-top: 2px solid; vertical-align: middle; }
.threat-marks span::before { content: ""; display: inline-block; box-sizing: border-box; width: 16px; height: 12px; margin-inline-end: 4px; vertical-align: -1px; }
.mark-path::before { border: 1px solid var(--danger); background: repeating-linear-gradient(135deg, #c8161b 0 1px, #d9a04a 1px 4px); }
.mark-fence::before { border: 3px dotted #fff; outline: 1px solid #24501c; background: linear-gradient(#c7a443 0 0) padding-box, #24501c; }
.mark-plow::before { background: repeating-linear-gradient(#b8963c 0 2px, #6f4f27 2px 4px); }
.mark-gas_main::before { background: linear-gradient(90deg, #a9b0b0 5px, #f2c200 5px 11px, #a9b0b0 11px); }
.mark-bypass::before { background: linear-gradient(#fff 0 0) center / 8px 2px no-repeat #45484e; }

.techniques, .surveys, .protection { display: grid; gap: 4px; }
.surveys > div { display: grid; }
.surveys:has(> :nth-child(2)) { grid-template-columns: 1fr 1fr; }
.surveys:has(> :nth-child(2)) .move { grid-template-columns: auto 1fr; align-content: start; }
.surveys:has(> :nth-child(2)) small { grid-column: 1 / -1; }
.move { width: 100%; display: grid; grid-template-columns: auto 1fr auto; align-items: center; gap: 0 9px; padding: 5px 10px; border: 1px solid #c4b48f; border-radius: 5px; background: #fff; text-align: start; line-height: 1.3; cursor: pointer; }
.move > svg { grid-row: span 2; width: 20px; height: 20px; color: var(--clay); }
.move small { grid-column: 2 / -1; }
.move .cost { font-size: 0.8rem; }
.move:hover:enabled { border-color: var(--clay); background: #fff6ea; }
.move:disabled { opacity: 0.65; background: none; cursor: not-allowed; }

/* The final report */
.ending { display: grid; gap: 12px; max-width: max(900px, calc((100dvh - 200px) * 1000 / 600)); margin-inline: auto; padding-bottom: 32px; }
.ending > header { display: flex; flex-wrap: wrap; align-items: end; justify-content: space-between; gap: 12px; }
.ending hgroup { flex: auto; }
.ending hgroup p { color: var(--clay); font-size: 0.85rem; }
.ending h2 { outline: none; font-size: 2.1rem; line-height: 1.1; }
.ending .figures { gap: 28px; padding: 0; border: 0; }
.plate { overflow: hidden; border: 1px solid var(--rule); border-radius: 6px; background: #fffdf8; box-shadow: 0 2px 10px #3a2c1e22; }
.plate figcaption { display: flex; flex-wrap: wrap; align-items: center; gap: 8px 16px; margin: 0; padding: 8px 16px; border-top: 1px solid var(--rule); }
.key { flex: 1 1 560px; columns: 2 260px; color: var(--faded); font-size: 0.8rem; }
.key li::before { content: ""; display: inline-block; width: 11px; height: 11px; margin-inline-end: 6px; border: 1px solid #b9ab8f; }
.key-painted::before { background: linear-gradient(135deg, #cf6a3e 50%, #9dba62 50%); }
.key-sketched::before { background: #e6d6b6; }
.key-buried::before { background: #dcbd68; }
.looking-back { display: flex; align-items: center; justify-content: space-between; gap: 12px; min-height: 60px; }
.looking-back h2 { outline: none; font-size: 1.3rem; line-height: 1.2; }
.looking-back button { flex: none; }
.chapters { columns: 3 280px; column-gap: 36px; }
.chapters h3 { padding: 16px 0 4px; border-bottom: 2px solid var(--ink); font-size: 1.3rem; break-after: avoid; }
.chapters li { padding-block: 7px; border-bottom: 1px solid var(--rule); font: 1.05rem/1.3 var(--font-heading); break-inside: avoid; }
.chapters small { display: block; font: 0.78rem/1.4 var(--font-sans); }
.left, .lost { color: var(--faded); }
.left small { color: var(--leaf); }
.lost small { color: var(--clay); }

@media (prefers-reduced-motion: reduce) {
  .found li, .has-paper, .leaf .message { animation: none; }
}

@keyframes appear { from { opacity: 0; translate: 0 6px; } }

@media (max-width: 900px) {
  .game { padding-inline: 10px; }
  .leaf { flex: none; }
  .field { border-top: 6px solid #44602f; }

  /* The accounts stay in view while the notebook is scrolled. */
  html { scroll-padding-block: 48px 8px; }
  .masthead { display: contents; }
  .masthead h1 { padding-top: 10px; }
  .timeline { margin-top: 8px; font-size: 0.58rem; }
  .accounts { position: sticky; top: 0; z-index: 5; justify-content: space-between; gap: 8px; padding-block: 8px; background: var(--paper); }
  .accounts div { display: flex; align-items: baseline; gap: 6px; }

  /* With their labels wrapped, the accounts are 2.6rem + 16px high, and outgrow the 48px above. */
  #chosen-square { scroll-margin-top: calc(2.6rem + 20px - 48px); }
  .advice p { font-size: 1rem; }
  .season { grid-template: "messages" "site" "notebook" / minmax(0, 1fr); }
  .site { margin-bottom: 12px; }
}
