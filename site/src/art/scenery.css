path { fill: none; stroke-linecap: round; stroke-linejoin: round }

.sky, .ground {
  position: absolute;
  inset: 0;
  z-index: -1;
  width: 100%;
  filter: url(#wax);
  /* On a layer of its own, the costly grain isn't painted again when something moves over it. */
  will-change: transform;
}

.sky { height: calc(var(--knot) * 17) }
.ground { height: 100% }
.puff { fill: #fff; stroke: #5fabe4; stroke-width: 3; filter: url(#wobble) }
.wall { fill: #d9824b; stroke: #8a5a33; stroke-width: 3 }
.thatch { fill: #f0c75e; stroke: #b9852d; stroke-width: 3 }
