.mount { cursor: pointer; }

.outline { fill: #1b12241f; stroke: #f6ead670; stroke-width: 1.5; stroke-dasharray: 5 5; }
.chosen .outline { fill: #f6ead61f; stroke: var(--cream); stroke-width: 2; }
.band { fill: var(--close); opacity: 0.45; }
.chosen .band { opacity: 1; }

.plate { fill: #19161b; stroke: var(--tuning); stroke-width: 1.5; }
.label { fill: var(--cream); font-size: 13px; font-weight: 700; text-anchor: middle; }
.chosen .plate { fill: var(--cream); }
.chosen .label { fill: #19161b; }

.wall { fill: var(--metal); stroke: #22151f; stroke-width: 2; }
.seam { stroke: #4a3a40; stroke-width: 4; stroke-linecap: round; stroke-dasharray: 0 3.3; }
.segment text { fill: #1b1418; font-weight: 800; text-anchor: middle; dominant-baseline: central; }

.trial { opacity: 0.72; }
.trial .seam { display: none; }
.replaced { opacity: 0; }
.pipe .seam { animation: cool 1.8s ease-in; }

/* A dotted ring that flies apart looks like a shower of sparks. */
.sparks { fill: none; stroke: #ffe9a8; stroke-linecap: round; }
.pipe .sparks { animation: spark 0.5s ease-out; }

.cap {
  fill: none;
  stroke: #22151f;
  stroke-width: 4.5;
  stroke-linecap: round;
  transform-origin: -17px -2px;
  transition: rotate 0.07s;
}

.blowing .cap { rotate: -72deg; }
.blowing .plate { fill: var(--tuning); }
.blowing .label { fill: #19161b; }

.smoke { fill: #fff4e4; opacity: 0; animation: drift 1.3s ease-out; }
.flame { fill: #ffd75e; stroke: #ff8a2f; stroke-width: 3; animation: roar 0.09s infinite alternate; }
:is(.tuning-sharp, .tuning-flat) .smoke { fill: #17111a; }
:is(.tuning-sharp, .tuning-flat) .flame { fill: #c5e04a; stroke: #4c6b1f; }

@keyframes drift {
  from { opacity: 0.9; translate: 0 -14px; }
  to { translate: -38px -92px; scale: 2.6; }
}

@keyframes roar { to { scale: 0.9 1.2; } }

@keyframes spark {
  from { r: 6px; stroke-width: 5; stroke-dasharray: 0 4 0 7; }
  to { r: 44px; stroke-width: 1; stroke-dasharray: 0 29 0 51; translate: 0 12px; }
}

@keyframes cool {
  from { stroke: #fff; stroke-width: 7; filter: drop-shadow(0 0 6px #ffb347); }
  40% { stroke: #ff7a2f; }
}
