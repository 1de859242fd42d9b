.poles { stroke: #33203a; stroke-width: 8; stroke-linecap: round; }
.wire { fill: none; stroke: #f6ead640; stroke-width: 1.2; }
.name { fill: #f6ead6c0; font-size: 11px; font-weight: 700; text-anchor: end; }

.pose { transition: rotate 0.4s, scale 0.1s, translate 0.1s; }
.feathers { fill: var(--tuning); transition: fill 0.3s; }
.tuning-none .feathers { fill: #9a8ab8; }
.legs { stroke: #f5a524; stroke-width: 1; }
.beak { fill: #f5a524; }
.eye { fill: #19161b; }

/* A bird whose note is sour keels over, and hangs by its feet. */
.tuning-sharp .pose, .tuning-flat .pose { rotate: 180deg; }

.singing .pose { scale: 1.55; translate: 0 -3px; filter: drop-shadow(0 0 4px #fff); }
