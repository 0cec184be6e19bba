.creature { stroke-linecap: round; stroke-linejoin: round }
.skin, .face, .growth, .bobble { stroke: var(--ink); stroke-width: 2.5; stroke-linejoin: round }
.skin { fill: var(--skin); transition: fill 0.6s }
.face { fill: #c3e070 }
.bobble { fill: #f59ab5 }
.growth { fill: var(--growth) }

.marks, .sheen, .stalk, .ridges, .bristles, .tail, .legs, .eyes, .cheeks {
  fill: none;
  stroke: var(--ink);
  stroke-linecap: round;
  stroke-linejoin: round;
}

.marks { stroke: var(--marks); stroke-width: 3.5 }
.spots { stroke-width: 9 }
.sheen { stroke: #fff8; stroke-width: 3 }
.stalk { stroke-width: 3 }
.ridges { stroke-width: 1.5; opacity: 0.55 }
.bristles { stroke-width: 2; opacity: 0.5 }
.tail, .legs { stroke-width: 4.5 }
.boots { stroke: #e2593c; stroke-width: 9 }
.eyes { stroke-width: 7; animation: blink 5s infinite; transform-origin: 0 -7px }
.cheeks { stroke: #f5a3a8; stroke-width: 8 }
.glow { fill: #ffe066; opacity: 0.4 }
.perch { fill: #dcebb8 }
.veins { fill: none; stroke: #bdd68c; stroke-width: 1.5; vector-effect: non-scaling-stroke }

/* A drawing sets --ripple to the length of a stride to make its caterpillar move. */
.ripple { animation: ripple var(--ripple, 0s) ease-in-out infinite alternate }

@keyframes ripple { to { transform: translateY(-5px) } }
@keyframes blink { 0%, 94%, 100% { transform: none } 97% { transform: scaleY(0.15) } }
