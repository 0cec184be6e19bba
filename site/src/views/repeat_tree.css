.tree { position: relative; container-type: inline-size; --band: #f4eedc }
svg { display: block; width: 100%; --ripple: 0.9s }
path { fill: none; stroke-linecap: round }
.band { fill: var(--band) }
.original { stroke: #6b5d78; stroke-width: 4 }
.offshoot { stroke: #d2377d; fill: #d2377d; stroke-width: 3.5 }
.offshoot.wild { stroke: #7fa24a; fill: #7fa24a }
.offshoot.parted circle { fill: white }

/* In a narrow window, the zoom buttons need a strip of their own. */
@media (max-width: 1300px) {
  svg { padding-bottom: 44px }
}
