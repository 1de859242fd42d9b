.paint { fill: #3b9c98; }
.wing { fill: #2a7677; }
.roof { fill: #f0e2c4; }
.glass { fill: #2d2442; stroke: #f0e2c4; stroke-width: 2; }
.glint { fill: #ffffff26; }
.seams { fill: none; stroke: #226163; stroke-width: 2.5; stroke-linecap: round; }
.rust { fill: #b5622f; }
.sign { fill: #f0e2c4; font: 700 9.5px var(--font-heading); text-anchor: middle; }
.lamp { fill: #fff3b8; filter: drop-shadow(4px 0 7px #ffe98a); }
.bumper, .hub { fill: #c3ccd6; }

.frame { fill: #18141b; }
.tank { fill: #8a8792; }
.straps { stroke: #38333d; stroke-width: 5; }
.feed { fill: none; stroke: #b0683c; stroke-width: 11; }
.chest { fill: #5d5661; }
.deck { fill: #a06c3e; }
.bolts { stroke: #4d3019; stroke-width: 4; stroke-linecap: round; stroke-dasharray: 0 44; }

.shadow { fill: #0006; }
.tire { fill: #131016; }
.tread { fill: none; stroke: #131016; stroke-width: 5; stroke-dasharray: 7 4.94; }
.rim { fill: #e8d8b4; stroke: #36303a; stroke-width: 4; }
.nuts { fill: none; stroke: #7b6a50; stroke-width: 3.5; stroke-linecap: round; stroke-dasharray: 0 13.6; }
