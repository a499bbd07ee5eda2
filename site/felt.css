/* The look of felt-tip on paper. It's shared by the map, the lens and the help. */
.felt { fill: none; stroke: var(--black); stroke-width: 3; stroke-linecap: round; stroke-linejoin: round; }
.felt .ground { fill: var(--ground, white); stroke: none; }
.felt .edge { stroke-width: 5.2; }
.felt .fine { stroke-width: 2; }
.felt .wood { fill: var(--black); }
.felt .pot { fill: #fffcf4; stroke-width: 2; }

.person { stroke-width: 1.7; }
.person .coat { fill: var(--black); }
.person .face { fill: white; stroke-width: 1.1; }
.person .eyes { stroke-width: 1.2; }
.person .hair { fill: var(--black); stroke: none; }
.person .raised-arms { display: none; }

/* Last year's towns are drawn smaller, to make room for their flags. */
.under-flag { translate: 0 12px; scale: 0.75; }
.pennant { fill: #1fb84e; stroke-width: 2; }
.torn-flag { fill: #ff9a2e; stroke-width: 1.5; }

/* A well needs room too, so its town moves west, its flag is shallower, and only one person shows. */
.beside-well { translate: -14px 8px; }
.beside-well ~ .flag { translate: 0 -6.5px; scale: 1 0.72; }
.beside-well .person { display: none; }
.well { stroke-width: 2.2; }
.well .stonework { stroke-width: 1; stroke-opacity: 0.6; }
.well :is(.shaft, .mouth) { fill: #fffcf4; }
.well.full .shaft { fill: #1e8cf5; }
.well.full .mouth { fill: #6cc4ff; }

/* Wet ink. */
.dye-violet { --dye: #8a3fd1; --deep: #53208c; }
.dye-blue { --dye: #12a5e8; --deep: #0a6aa6; }
.dye-yellow { --dye: #ffd012; --deep: #dba400; --mark: #4d3800; }
.dye-red { --dye: #f4413e; --deep: #b21d28; }

.stain { fill: var(--dye); stroke: none; }
.stain .creep { transform-origin: 39.5px 0; filter: url(#wet-paper); animation: creep var(--creep-time, 1.8s) var(--creep-delay, 0.35s) cubic-bezier(0.2, 0.6, 0.3, 1) backwards; }
.stain .halo { opacity: 0.16; }
.stain .front { fill-opacity: 0.42; stroke: var(--dye); stroke-width: 1; stroke-opacity: 0.7; }
.stain .core { opacity: 0.8; }
.felt .edge { transition: stroke 1.4s 0.35s; }
.felt .edge.wet { stroke: color-mix(in srgb, var(--deep) 65%, transparent); stroke-width: 4; }
.mark { fill: var(--mark, white); stroke: none; }
.felt .mark { animation: appear var(--creep-time, 1.8s) var(--creep-delay, 0.35s) backwards; }
.swatch { display: inline-block; flex: none; width: 1.35em; height: 1.35em; fill: var(--dye); vertical-align: middle; }

/* Real land takes a wash of color once it's rained on, and its people cheer. */
.felt :is(.ground, .scenery path) { transition: fill 1s 0.3s; }
.felt :is(.pool, .leaves, .wall, .roof) { fill: #fff0; }
.watered.drawn-lake .ground { fill: #b4e0dc; }
.watered.drawn-forest .ground { fill: #bfe09a; }
.watered.drawn-town .ground { fill: #d9e59b; }
.felt.watered .pool { fill: #4fa8ea; }
.felt.watered .leaves { fill: #3fa35a; }
.felt.watered .wall { fill: #fff1cf; }
.felt.watered .roof { fill: #ee7a45; }
.felt .pot.full { fill: var(--water); }
.watered .arms { display: none; }
.watered .person .raised-arms { display: inline; }

/* Once a tile is known, its stains fade so that the ones still worth reading stand out. */
.stain { transition: opacity 1s; }
:is(.watered, .barren) .stain { opacity: 0.22; }
:is(.watered, .barren) .mark { display: none; }
.felt.watered .edge { stroke: #3f7d5c; }
.felt.watered .edge.wet { stroke: color-mix(in srgb, var(--deep) 30%, #3f7d5c); }
.felt.barren { stroke: #b0905c; stroke-width: 2.2; }
.felt.barren .ground { fill: #f1ddb2; }
.felt.barren .edge { stroke: #d2b987; stroke-width: 2; }

@keyframes creep { from { scale: 0.02 1; fill: var(--black); } }
@keyframes appear { from { opacity: 0; } }
