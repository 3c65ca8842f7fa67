<style>
svg { background: #111a2b }
text { font-family: "Helvetica Neue", Arial, "Liberation Sans", sans-serif; fill: #e9eef7 }
.page { fill: #111a2b }
.card { fill: #1d2a42 }
.heading { font-size: 30px; font-weight: bold; fill: #ffd23f }
.note { font-size: 15px; fill: #aebbd3 }
.method { font-size: 24px; font-weight: bold }
.idea { font-size: 13px; fill: #aebbd3 }
.focus { fill: #2f456e }
.belt { fill: #55657f }
.rollers { stroke: #1d2a42; stroke-width: 5; stroke-linecap: round; stroke-dasharray: 0 19 }
.bay { fill: #162136; stroke: #8494b0; stroke-dasharray: 5 4 }
.sign { font-size: 9px; letter-spacing: 1px; text-anchor: middle; fill: #aebbd3 }
.handle { fill: none; stroke: #c9d3e4; stroke-width: 2; stroke-linejoin: round }
.wheels { stroke: #c9d3e4; stroke-width: 6; stroke-linecap: round }
.tag { fill: #fffaf0 }
.weight { font-size: 16px; font-weight: bold; text-anchor: middle; fill: #111a2b }
.owner { font-size: 11px; text-anchor: middle; fill: #111a2b }
.badge { fill: #4b2fbf; stroke: #fff }
.turn { font-size: 11px; font-weight: bold; text-anchor: middle; fill: #fff }
.light { fill: #ffd23f }
.wire { fill: none; stroke: #ffd23f; stroke-width: 3; stroke-linejoin: round }
.scale circle { fill: #ffd23f }
.scale text { font-size: 21px; font-weight: bold; text-anchor: middle; fill: #111a2b }
.counter rect { fill: #0a101c }
.counter .reel text { font-size: 26px; font-weight: bold; text-anchor: middle }
.comparisons .reel text { fill: #ffd23f }
.moves .reel text { fill: #6fd6f0 }
.unit { font-size: 17px }
.track { fill: none; stroke: #55657f; stroke-width: 3; stroke-linecap: round; stroke-linejoin: round }
.flag { fill: #e9eef7; fill-rule: evenodd }
.runner { fill: #ffd23f }
.medal { fill: #8494b0; stroke: #e9eef7; stroke-width: 2 }
.medal-1st, .medal-Done { fill: #ffd23f }
.medal-2nd { fill: #d5dce8 }
.medal-3rd { fill: #dd9a5b }
.place { font-size: 21px; font-weight: bold; text-anchor: middle; fill: #111a2b }
.verdict { font-size: 14px; font-weight: bold; text-anchor: middle }
.kept { fill: #7ee2a0 }
.reordered, .traded { fill: #ff6fb5 }
.detail { font-size: 14px; text-anchor: middle }
</style>
