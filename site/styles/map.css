/* The map is a daylight scene, in light and dark mode alike. */
.map {
  display: block;
  width: 100%;
  border-radius: 12px;
  user-select: none;
}

/* The zoom buttons go over the trees, since their usual corner has a gate in it. */
.map-frame .zoomable-buttons { inset: 6px auto auto 6px }
.map-frame .zoomable-buttons button:is(:disabled, [aria-disabled="true"]) { opacity: 0 }

.map text { text-anchor: middle }

/* The grounds */
.grass { fill: #a9c98c }
.pond { fill: #93c5d6; stroke: #c9dcb0; stroke-width: 5 }
.paving { fill: #e6dfcf }
.playground { fill: #eed9a8 }
.shadow { fill: #1d2b16; opacity: 0.18 }
.tree { fill: #5c9257 }
.treetop { fill: #72a866 }
.roof { fill: #b9705a }
.roof.shaded { fill: #9c5a48 }
.ridge { fill: none; stroke: #7d4536; stroke-width: 2 }
.steeple { fill: #f6f1e6 }
.spire { fill: #d9d2c2 }
.cross { stroke: #a9812a; stroke-width: 4; stroke-linecap: round }
.asphalt { fill: #454b55 }
.highway { fill: #383d46 }
.curb, .curbed { stroke: #e6dfcf; stroke-width: 4 }
.center-line { stroke: #e9c04b; stroke-width: 1.5 }
.footpath { stroke: #cfc9ba; stroke-width: 11; stroke-linecap: round }
.island { fill: #cfc9ba }
.zebra { stroke: #f4f1e8; stroke-width: 24; stroke-dasharray: 4 3; opacity: 0.85 }
.bay-line { stroke: #f4f1e8; stroke-width: 1; opacity: 0.55 }
.accessible-space { fill: #2373c8 }
.wheelchair { fill: none; stroke: white; stroke-width: 1.6; stroke-linecap: round }
.fire-lane { fill: var(--alarm); opacity: 0.16 }
.fire-line { fill: none; stroke: #f0625f; stroke-width: 2; stroke-dasharray: 10 5 }
.first-aid { stroke: #f0625f; stroke-width: 5 }
.gloom { fill: #2c4262; opacity: 0.25 }
.drops { stroke: #e4f0ff; stroke-width: 1.2; stroke-linecap: round; opacity: 0.45 }

.place-name {
  fill: #6a5f48;
  font-size: 11px;
  font-weight: 700;
  letter-spacing: 0.1em;
  text-transform: uppercase;
}

.place-name.on-grass { fill: #3f5c33 }
.place-name.emergency { fill: #9b1c1f }

/* Cars and people take their service's color. */
.service-first { --paint: var(--first-service) }
.service-second { --paint: var(--second-service) }
.service-both { --paint: var(--both-services) }
.car, .people { pointer-events: none }
.car .body { fill: var(--paint); stroke: #1c1f26; stroke-width: 0.8 }
.shade-1 .body { fill: color-mix(in oklab, var(--paint), white 35%) }
.shade-2 .body { fill: color-mix(in oklab, var(--paint), black 10%) }
.shade-3 .body { fill: color-mix(in oklab, var(--paint), white 15%) }
.glass { fill: #232a38; opacity: 0.85 }
.permit { fill: #2373c8; stroke: white; stroke-width: 1.2 }
.lamps { stroke-width: 3.5; stroke-linecap: round }
.lights-braking .lamps { stroke: #ff3b3b }
.lights-reversing .lamps { stroke: white }
.people { fill: var(--paint); stroke: #272233; stroke-width: 1.1; animation: appear 0.4s }

@keyframes appear { from { opacity: 0 } }

/* Lanes */
.lane { cursor: pointer }
.lane rect { fill: white; fill-opacity: 0; transition: fill-opacity 0.15s }
.lane:hover rect { fill-opacity: 0.16 }
.arrow { fill: none; stroke: white; stroke-width: 2.5; stroke-linecap: round; stroke-linejoin: round; opacity: 0.5 }
.lane.reversed .arrow { stroke: #5fe3d0; opacity: 1 }
.lane.clearing rect { fill: #ffb224; fill-opacity: 0.35 }
.lane.clearing .arrow { stroke: #ffd27a; opacity: 1; animation: blink 0.6s infinite alternate }
.car.cut-off .body { fill: var(--alarm); stroke: white; stroke-width: 1.5 }

@keyframes blink { to { opacity: 0.25 } }

/* Pieces to drag */
.piece { cursor: grab }
.map.dragging, .map.dragging * { cursor: grabbing }
.piece.lifted { opacity: 0.45 }
.handle { fill: white; fill-opacity: 0 }
.piece:hover .handle { fill-opacity: 0.3 }
.cone { fill: var(--cone); stroke: #7a2e00; stroke-width: 0.8 }
.cone-stripe { stroke: white; stroke-width: 4 }
.store-floor { fill: #f7f2e4 }
.store .piece:hover .handle { fill: #e9dcb8; fill-opacity: 0.6 }
.store text { fill: #4a4130; font-size: 14px; font-weight: 600 }
.spent { opacity: 0.15 }
.preview { pointer-events: none }
.preview .handle { fill: #5fe3d0; fill-opacity: 0.45 }
.preview.refused .handle { fill: var(--alarm); fill-opacity: 0.85 }

.reason rect { fill: #8c1518; stroke: white; stroke-width: 1.5 }
.reason text { fill: white; font-size: 16px; font-weight: 600 }

/* Volunteers */
.post { cursor: pointer }
.post circle { fill: #fffdf5; fill-opacity: 0.7; stroke: #4d6112; stroke-width: 1.5; stroke-dasharray: 3 3 }
.post path { stroke: #4d6112; stroke-width: 2; stroke-linecap: round }
.post:hover circle, .post.wanted circle { fill: var(--vest); fill-opacity: 1 }
.volunteer .badge-disc { fill: #22301a; stroke: white; stroke-width: 1.5 }
.volunteer .vest { fill: var(--vest) }
.volunteer .head { fill: #f3d3b0 }
.volunteer .stripes { stroke: #22301a; stroke-width: 1.2 }

/* Signs */
.sign { pointer-events: none; font-size: 13px; font-weight: 600 }
.sign rect { fill: #fffdf5 }
.sign text { fill: #2c3a22 }
.sign .letter { font-size: 17px; font-weight: 800 }
.section-sign.full rect { fill: #4c5a44 }
.section-sign.full text { fill: #f1f4ea }
.gate-sign, .road-count { font-size: 15px; font-weight: 700 }
.gate-sign.directing rect { fill: #1c1f26 }
.gate-sign.directing text { fill: var(--second-service) }
.road-count rect { fill: #c1272d }
.road-count text { fill: white }
.car text { fill: #1c1f26; font-size: 12px; font-weight: 800 }
.welcome text { fill: #4a4130; font-size: 15.5px; text-anchor: start }
.welcome .heading { fill: #2b2416; font: 700 21px var(--font-heading) }
.welcome .last { fill: #a84206; font-weight: 700 }
