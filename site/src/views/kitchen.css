.kitchen {
  display: block;
  width: 100%;
  border-radius: 14px;
  box-shadow: 0 4px 0 #0004;
  fill: none;
  stroke: var(--ink);
  stroke-width: 2.2;
  stroke-linecap: round;
  stroke-linejoin: round;
}

.wall { fill: var(--mint); stroke: none }
.grout { stroke: #dcf3e9 }
.steel { fill: #d3dcde }
.front { fill: var(--cherry) }
.griddle { fill: #4a4748 }
.paper { fill: white }
.yolk { fill: var(--yolk) }
.dome { fill: var(--voice) }
.toast { fill: #f3c987; stroke: #a9501e; stroke-width: 4 }
.bacon { stroke: #c4523c; stroke-width: 7 }
.fat { stroke: #f6c9ae; stroke-width: 1.5 }
.shine { stroke: white; stroke-width: 3; opacity: 0.7 }
.rings { stroke: var(--voice); stroke-width: 3; opacity: 0 }
.struck-out { stroke: var(--cherry); stroke-width: 5 }

text { fill: var(--ink); stroke: none; text-anchor: middle; font: 700 10px var(--font-sans) }
.meter { font: 700 31px var(--font-heading) }
.grouping { font-size: 13px }
.slip { transition: transform 0.18s }
.slip.playing { transform: rotate(-4deg) scale(1.14) }
.playing .paper { fill: #ffd95e }

.fried { transform-origin: 257px 238px }
.service-bell { transform-origin: 38px 245px }
.toaster { transform-origin: 354px 247px }
.fried.moving, .toaster.moving { animation: squash 0.25s ease-out }
.service-bell.moving { animation: wobble 0.4s ease-out }
.moving .rings { animation: ring 0.7s ease-out }
.moving .toast { animation: pop 0.42s ease-in }

@keyframes squash { from { transform: scale(1.12, 0.86) } }
@keyframes wobble { 0%, 50% { rotate: -6deg } 25%, 75% { rotate: 5deg } }
@keyframes ring { from { opacity: 1 } }
@keyframes pop { 0% { translate: 0 -26px } 25% { translate: 0 -48px } }
