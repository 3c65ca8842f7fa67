<style>
.insertion { color: #ff6fb5 }
.selection { color: #ffd23f }
.merge { color: #35c977 }
.heap { color: #f4f0ff }
.quick { color: #45a9ff }
.key { font-size: 18px; fill: #aebbd3 }
.order { font-size: 24px; font-weight: bold }
.axes { fill: none; stroke: #aebbd3; stroke-width: 2 }
.grid { stroke: #2f456e }
.tick { font-size: 16px; fill: #aebbd3 }
.axis-title { font-size: 18px; text-anchor: middle }
.line, .stripes { fill: none; stroke: currentColor; stroke-width: 4 }
.dot { fill: currentColor }
.slice { fill: none; stroke: currentColor }
.leader { stroke: currentColor; stroke-width: 1.5; stroke-dasharray: 2 2 }
.label text { font-size: 18px; font-weight: bold; fill: currentColor }
</style>
