.range { stroke: var(--black); stroke-linecap: round; stroke-linejoin: round; }
.far { fill: #e6d9c0; stroke: none; }
.rock { fill: var(--rock, var(--paper)); stroke-width: 6; transition: fill 1.5s; }
.snow { fill: white; stroke-width: 5; }
.crag { fill: none; stroke-width: 4; }

.sea path { fill: #3a8fc9; fill-opacity: 0.4; stroke: #1f6aa5; stroke-width: 2.5; stroke-linejoin: round; }

/* A touch screen has a hint where the last wave would be. */
@media (hover: none) { .sea path:last-child { display: none; } }

.sun { stroke: #d9821e; stroke-width: 4; stroke-linecap: round; transition: translate 1s; }
.sun circle { fill: #f8c653; }
.features { fill: none; stroke: var(--black); stroke-width: 2.8; }
