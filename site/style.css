@import "stet/look";
@palette { color: #f0a63c; gray: warm }

:root { --font-size: 14px; --font-heading: Georgia, "Times New Roman", serif; }
body { margin: 0; }

main { display: grid; grid-template: 100dvh / minmax(0, 1fr) 350px; color: #eadfd2; background: #16110f; }
main.comparing { grid-template-columns: minmax(0, 1fr) min(820px, 80%); }
canvas { width: 100%; height: 100%; touch-action: none; cursor: crosshair; }
main > [role="alert"] { position: absolute; margin: 2rem; }
canvas:focus-visible { outline-offset: -3px; }
#keys { position: absolute; top: 12px; left: 12px; margin: 0; padding: 6px 10px; font-size: 12px; background: #16110fd0; pointer-events: none; }

aside, [role="tabpanel"] { display: flex; flex-direction: column; gap: 12px; }
aside { padding: 20px; overflow-y: auto; border-left: 1px solid #33271f; }
aside > * { flex: none; }
h1 { margin: 0; font: italic 25px/1.2 var(--font-heading); color: #f7cf94; }
h2 { margin: 4px 0 -6px; font: 600 11px var(--font-sans); letter-spacing: 0.1em; text-transform: uppercase; color: #b09c88; }
.hint { margin: -4px 0 0; font-size: 12px; color: #b09c88; }

.choices { display: flex; flex-wrap: wrap; gap: 6px; }
.choices button { flex: 1 1 21%; padding-inline: 0; font-size: 13px; background: #241c17; border: 1px solid #3b2e25; }
.choices button[aria-pressed="true"] { color: #ffd9a0; background: #4a3017; border-color: #f0a63c; }
.choices button.swatch[aria-pressed] { flex: 1; background: var(--dye); }
.swatch[aria-pressed="true"] { box-shadow: 0 0 0 2px #16110f, 0 0 0 4px #ffd9a0; }

.readout ul { margin: 4px 0 8px; padding: 0; list-style: none; font: italic 17px/1.4 var(--font-heading); color: #f7cf94; }
.readout :is(th, td) { height: auto; padding: 5px 4px; font-size: 12px; white-space: nowrap; }
.report { display: flex; justify-content: space-between; gap: 8px; margin: 0 0 12px; }
.report dt { font-size: 11px; color: #b09c88; }
.report dd { margin: 0; font-size: 17px; font-variant-numeric: tabular-nums; }
.dot { display: inline-block; width: 10px; height: 10px; margin-right: 6px; border-radius: 50%; background: var(--dye); }

.row .hint { margin: 0; }
.wick-test progress { flex: 1 1 80px; width: auto; }
.trials :is(th, td) { height: auto; padding: 6px; font-size: 12px; }
.trials th { white-space: normal; vertical-align: bottom; }
.trials td.wrap { min-width: 6.5em; }
.thumbnail { display: block; width: 72px; max-width: none; background: #241c17; border-radius: 4px; }
.thumbnail path { fill: var(--dye); }
.thumbnail line { stroke: #8a7660; }
.trials .badge { display: block; width: fit-content; margin: 2px 0; }
.trials td button { display: block; width: 100%; margin: 2px 0; padding-inline: 4px; font-size: 12px; }

/* These match the dyes in src/picture/colors.stet. */
.dye-ivory { --dye: #f6ecd8; }
.dye-honey { --dye: #f7b32b; }
.dye-scarlet { --dye: #e63946; }
.dye-plum { --dye: #9347c4; }
.dye-ocean { --dye: #2b86e6; }
.dye-jade { --dye: #2fc49a; }

@media (max-width: 760px) and (orientation: portrait) {
  main { grid-template: 52dvh 48dvh / minmax(0, 1fr); }
  main.comparing { grid-template: 24dvh 76dvh / minmax(0, 1fr); }
  aside { padding: 14px; border-left: 0; }
  h1 { font-size: 20px; }
}
