.zenith { stop-color: var(--zenith) }
.haze { stop-color: var(--haze) }
.horizon { stop-color: var(--horizon) }
.far-hills { fill: color-mix(in oklab, var(--hills) 60%, var(--haze)) }
.near-hills { fill: var(--hills) }

.night { fill: #0b0a1e }
.stars { fill: #fff }
.night, .stars, .sun { transition: opacity 1.6s, transform 1.6s }

.soil-gravel { fill: #a8714f }
.soil-sand { fill: #d08c46 }
.soil-dust { fill: #bf9c7e }
.soil-clay { fill: #a34f3b }
.grain-gravel { fill: url(#grain-gravel) }
.grain-sand { fill: url(#grain-sand) }
.grain-dust { fill: url(#grain-dust) }
.grain-clay { fill: url(#grain-clay) }
.grain { fill: #2a1220; fill-opacity: 0.2 }
.bedrock { fill: #33212f }
