.suit-mark { display: inline-block; flex: none; width: 0.9em; height: 0.9em; fill: currentColor }

.card-face, .card-back {
  display: block;
  width: 100%;
  font-family: var(--font-heading);
  font-weight: 700;
}

.paper { fill: var(--cream) }

.card-face { fill: #16222e; font-size: 33px }
.card-face.red { fill: #cf2b31 }
.crown { fill: #e2a92b }
.dim { filter: brightness(0.58) }

.field { fill: #8a2233 }
.lattice { fill: none; stroke: var(--gold); stroke-opacity: 0.4 }
.card-back circle { fill: var(--medal, #5e1422); stroke: var(--gold); stroke-width: 1.5 }
.card-back text { fill: var(--medal-ink, var(--gold)); font-size: 23px; text-anchor: middle }

@media (forced-colors: active) {
  .paper { stroke: CanvasText; stroke-width: 2; vector-effect: non-scaling-stroke }
}
