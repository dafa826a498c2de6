.block { fill: #1b2740 }
.river { fill: none; stroke: #12395a; stroke-width: 44 }
.bridge { fill: #33446a }
.bus { fill: none; stroke: currentColor; stroke-width: 2; stroke-linejoin: round; opacity: .55 }
.stop { fill: var(--night); stroke: currentColor; stroke-width: 1.5 }
.crosstown { color: var(--crosstown) }
.owl { color: var(--owl) }
text { fill: #8494b3; font-size: 11px }
