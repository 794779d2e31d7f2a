.whites { fill: white }
.apron { fill: #17868c }
.scarf, .mouth { fill: var(--cherry) }
.skin { fill: #d9966a }
.cheek { fill: #d9705a; stroke: none; opacity: 0.7 }
.hair { fill: var(--ink) }
.yolk { fill: var(--yolk) }
.egg { fill: #fbe9cc }
.fold { stroke: #cfd6d6 }
.feature { stroke-width: 3 }
.handle { stroke-width: 6 }
.blade { fill: #dfe7e9 }
.slots { stroke-width: 1.5 }
.flash { stroke: var(--yolk); stroke-width: 3.5 }
.flash, .fracture { opacity: 0 }

.head { transform-origin: 200px 150px; transition: transform 0.2s ease-out }
.nodding { transform: translateY(5px) rotate(2.5deg); transition-duration: 0.04s }

/* A stroke is heard at once, so each animation begins at the moment of contact. */
.spatula-arm { transform-origin: 160px 164px }
.egg-arm { transform-origin: 240px 164px }
.spatula-arm.moving { animation: scrape 0.22s ease-out }
.egg-arm.moving { animation: crack 0.36s ease-in-out }
.moving .flash, .moving .fracture { animation: flash 0.3s ease-in }

@keyframes scrape { from { transform: skewX(24deg) } }
@keyframes crack { from { transform: rotate(36deg) scale(1.12) } }
@keyframes flash { from { opacity: 1 } }
