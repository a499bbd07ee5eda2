/* The look of felt-tip on paper. It's shared by the map, the lens and the help. */
.felt { fill: none; stroke: var(--black); stroke-width: 3; stroke-linecap: round; stroke-linejoin: round; }
.felt .ground { fill: #fffcf4; stroke: none; }
.felt .edge { stroke-width: 5.2; }
.felt .fine { stroke-width: 2; }
.felt .wood { fill: var(--black); }
.felt .pot { fill: #fffcf4; stroke-width: 2; }

.person { stroke-width: 1.7; }
.person .coat { fill: var(--black); }
.person .face { fill: white; stroke-width: 1.1; }
.person .eyes { stroke-width: 1.2; }
.person .hair { fill: var(--black); stroke: none; }
.person .raised-arms { display: none; }
