.river { fill: none; stroke-linecap: round; stroke-linejoin: round; pointer-events: none; }
.banks { stroke: #0d4f8b; stroke-width: 16; }
.water { stroke: #5cc1ff; stroke-width: 11; }
.stream { stroke-dasharray: 1 2; animation: run-down 2s linear backwards; }
.moat { animation: appear 0.8s 1.6s backwards; }

@keyframes run-down { from { stroke-dashoffset: 1; } }
