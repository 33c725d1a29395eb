.plank {
  position: relative;
  border-radius: 14px;
  background: url(/grain.svg) center / 100% 100%, linear-gradient(160deg, #f8e4b8, #efcf96);
  box-shadow:
    inset 0 2px 0 #fff6dd,
    inset 0 0 50px #b3773233,
    0 11px 0 #a8703a,
    0 13px 0 #7b4c22,
    0 26px 30px #0008;
}

svg {
  display: block;
  width: 100%;
  cursor: crosshair;
  touch-action: none;
  user-select: none;
  /* A layer of its own saves painting the grain again at every frame. */
  will-change: transform;
}

svg.erasing { cursor: url(/eraser.svg) 7 25, pointer }

polyline, path {
  fill: none;
  stroke: currentColor;
  stroke-linecap: round;
  stroke-linejoin: round;
}

text {
  fill: currentColor;
  font-family: var(--font-heading);
  font-style: italic;
  text-anchor: middle;
}

.ink, .redrawn { stroke-width: 4.5 }
.ink.faded { opacity: 0.24 }
.halo { stroke: #fff; stroke-width: 20; opacity: 0.8 }
.nib { fill: currentColor; stroke: #fff8e6; stroke-width: 2.5 }

.ripple {
  opacity: 0;
  transform-box: fill-box;
  transform-origin: center;
  animation: ripple 0.4s ease-out;
}

@keyframes ripple {
  from { opacity: 0.7; scale: 0.2 }
}

.gauge { color: #7a4c1e; font-size: 17px; stroke-width: 1.5 }

.invitation { color: #65401b; font-size: 40px }
.invitation .aside { font-size: 22px }

.invitation polyline {
  opacity: 0.4;
  stroke-width: 4.5;
  stroke-dasharray: 1 2;
}

@media (prefers-reduced-motion: no-preference) {
  .invitation polyline { animation: invite 4s linear 5 }
}

@keyframes invite {
  from { stroke-dashoffset: 1 }
  65%, to { stroke-dashoffset: 0 }
}

@media (width < 700px) {
  .ink, .redrawn { stroke-width: 7 }
  .gauge { font-size: 26px }
  .invitation { font-size: 50px }
  .invitation .aside { font-size: 31px; translate: 0 8px }
}
