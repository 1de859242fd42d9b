.stars { fill: #fff; opacity: 0.45; }
.sun { fill: #ffe0a0; }
.glow { fill: #ffd08a; opacity: 0.2; }
.hills { fill: #a8506a; }
.junk { fill: #6a3556; }
.fence { fill: #452846; }
.fence-ribs { stroke: #3a213d; stroke-width: 80; stroke-dasharray: 5 11; }
.ground { fill: #2b1f2b; }
.gravel { stroke: #453341; stroke-width: 3; stroke-linecap: round; stroke-dasharray: 2 47 9 71; }

.shadow { fill: #0006; }
.gas { fill: #5f9a72; }
.hose { fill: none; stroke: #d1604a; stroke-width: 2.5; }
.boots { fill: #7a5236; }
.shirt { fill: #e0604c; }
.sleeve { fill: none; stroke: #e0604c; stroke-width: 10; stroke-linecap: round; }
.overalls { fill: #4f7cc0; }
.skin { fill: #d9a07a; }
.hair { fill: #f0b04a; }
.face { fill: none; stroke: #3a1f18; stroke-width: 2; stroke-linecap: round; }
.torch { fill: none; stroke: #d8d2c8; stroke-width: 3.5; stroke-linejoin: round; }
.pilot { fill: #8fd8ff; animation: flicker 0.3s infinite alternate; }

.mask { fill: #2c2f36; transform-origin: -2px -114px; rotate: -78deg; transition: rotate 0.15s; }
.mask rect { fill: #6fe0b0; }

/* She lowers her mask while there's work on the bench, and dances while the truck plays. */
:global(.working) .mask { rotate: 0deg; }
:global(.running) .figure { animation: dance 0.24s ease-in-out infinite alternate; }

@keyframes dance { from { rotate: -3deg; } to { rotate: 3deg; translate: 0 -2px; } }
@keyframes flicker { to { opacity: 0.55; } }
