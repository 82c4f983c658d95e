.zenith { stop-color: var(--zenith, #1b1f5a) }
.horizon { stop-color: var(--horizon, #7a62a8) }
.star { fill: #fdf3d0; opacity: 0.75 }
.moon { opacity: var(--moon, 1) }
.moon-cover { opacity: var(--moon-cover, 0) }
.crater { fill: #eadcae }
.cloud { fill: var(--cloud, #5b58a0) }
.hills { fill: #1c1c48; opacity: 0.75 }

.castle { filter: var(--gloom, none) }
.joints { fill: none; stroke: #0e0e30; stroke-opacity: 0.32; stroke-width: 2 }
.slates { fill: #30305f }
.west-tiles { fill: #c45f57 }
.east-tiles { fill: #36938f }
.summit-tiles { fill: #c19445 }
.stone { fill: #6b6796 }
.shadow { fill: #0e0e30; opacity: 0.35 }
.ledge { fill: #aaa6cf }
.ridge { fill: none; stroke: #e4dcf5; stroke-width: 5; stroke-linejoin: round }

.window { fill: var(--unlit-window, #191938); stroke: #2b2950; stroke-width: 3 }
.window.lit { fill: #f5c969 }
.bars { fill: none; stroke: #aaa6cf; stroke-width: 4 }
.gate { fill: #54362f; stroke: #281a26; stroke-width: 4 }
