.stage {
  display: block;
  width: 100%;
  overflow: visible;
  stroke: #2b1a10;
  stroke-width: 2;
  stroke-linecap: round;
  stroke-linejoin: round;
  will-change: transform;
}

.arch { fill: none; stroke: #c8923f; stroke-width: 7; stroke-linecap: butt }
.curtain { fill: #8f2a22; stroke: none }
.folds { fill: none; stroke: #671b17; stroke-width: 3 }
.board { fill: #efcf96; stroke: none }
.board-edge { fill: #a8703a; stroke: none }
.rod { stroke: #a8703a; stroke-width: 6 }

.wood { fill: #f0c88c }
.shirt, .stocking { fill: #fbf1dc }
.stripes { stroke: #cf3f2a; stroke-width: 5; stroke-linecap: butt }
.breeches, .hat { fill: #2d5590 }
.waistcoat { fill: #cf3f2a }
.kerchief, .feather { fill: #f6c040 }
.clog { fill: #dd9a3f }
.pin { fill: #ffd970; stroke-width: 1.2 }

.hair { fill: #7d4512 }
.eye { fill: #2b1a10; stroke: none }
.cheek { fill: #ea8566; stroke: none }
.nose { fill: #dfa262; stroke-width: 1.2 }
.smile { fill: none }

.sparks {
  /* The inks are chosen for pale wood, so they're lightened for the dark stage. */
  stroke: color-mix(in oklch, currentColor 55%, white);
  stroke-width: 5;
  opacity: 0;
  animation: fly 0.25s ease-out;
}

@keyframes fly {
  from { opacity: 1; scale: 0.5 }
  50% { opacity: 1 }
}

@media (width < 700px) {
  .stage { justify-self: center; width: auto; height: min(30svh, 17rem); clip-path: inset(0 2.9%) }
}
