svg { display: block; overflow: visible; stroke-linecap: round; stroke-linejoin: round }

.leg { transform-origin: 0 100px; transition: rotate .22s cubic-bezier(.3, 1.8, .6, 1) }
.leg path { fill: none; stroke: #2a1546; stroke-width: 5.5 }
.leg.lifted { rotate: calc(var(--side) * -12deg) }

.foot { fill: #d8402f; stroke: #2a1546; stroke-width: 3; scale: .48; transition: scale .18s }
.lifted .foot { fill: #fffdf6; scale: 1 }

text { fill: #2a1546; font: bold 19px var(--font-sans); text-anchor: middle }

.hauling .leg { animation: haul .6s 4 }
.hauling .leg:nth-of-type(even) { animation-direction: reverse }

@keyframes haul { 25% { rotate: 14deg } 75% { rotate: -14deg } }
