.scene {
  display: block;
  width: 100%;
  border-radius: 16px;
  background: linear-gradient(#1c1440, #4a3585 55%, #a876ad);
  stroke-linecap: round;
  --ripple: 1.1s;
}

/* This matches leg_time in night_trail.stet. */
.walking .land { transition: translate 2.4s ease-in-out }
.walking { --ripple: 0.22s }
.star { fill: #fff9 }
.moon { fill: #fff6d6 }
.halo { fill: #fff6d61f }
.hills { fill: #56629b }
.grass { fill: #4f8b88 }
.ground { fill: #2f6257 }
.pebble { fill: #427669 }
.firefly { fill: #ffe14d; animation: twinkle 1.6s infinite alternate }
.bramble { transition: rotate 0.6s, scale 0.6s }
.bramble.parted { rotate: 55deg; scale: 0.75 }
.cane, .thorns { fill: none; stroke: #1b4239; stroke-width: 8 }
.thorns { stroke-width: 22; stroke-dasharray: 3 17; stroke-linecap: butt }
.berries { stroke: #e2598c; stroke-width: 12 }
.pond { fill: #5bbbd9cc }
.ripples { stroke: #fff8; stroke-width: 3 }
.rushes { stroke: #5a3826; stroke-width: 15 }
.bark { fill: #7a5036 }
.grain { stroke: #5a3826; stroke-width: 4 }
.hollow { fill: #140c1e; transition: fill 0.8s }
.hollow.lit { fill: #e8b968 }
.stems { stroke: #f5ead3; stroke-width: 9 }
.caps { fill: #e2593c }
.frond { fill: #77b586 }
.petal { fill: #fffdf6; stroke: #d6c8ef; stroke-width: 2 }
.pollen { fill: #ffe14d }
.moth { animation: appear 1.5s }
.wing { animation: flap 0.9s ease-in-out infinite alternate }
.wing > path, .fur, .eyespot { stroke: var(--ink); stroke-width: 2.5 }
.wing > path { fill: #fdebc8 }
.fur { fill: #bf98ee }
.eyespot { fill: var(--skin) }

@keyframes twinkle { to { opacity: 0.1 } }
@keyframes appear { from { opacity: 0; translate: 0 60px } }
@keyframes flap { to { scale: 0.75 1 } }
