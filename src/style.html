<style>
text { font-family: Helvetica, Arial, "Liberation Sans", sans-serif; fill: #20243a }
.centered { text-anchor: middle }
.muted { fill: #666b80 }
.page { fill: #f1efe9 }
.band { fill: #fff }
.band.unreachable { fill: none; stroke: #b9b6ac; stroke-dasharray: 6 5 }
.outline { fill: #fff; stroke: #20243a; stroke-width: 2 }
.dialog .outline { fill: #fbf7fe; stroke-width: 1.5 }
.ink { fill: #20243a }
.wire { fill: #e8eaf1 }
.tint { fill: #dfe5f8 }
.shade { fill: #aab7e4 }
.paper { fill: #fff }
.field { fill: none; stroke: #cdd2e1; stroke-width: 1.2 }
.stroke { fill: none; stroke: #fff; stroke-width: 4; stroke-linejoin: round }
.key.open { fill: #3556d8 }
.key.replace { fill: #c9540f }
.key.show { fill: #9140bf }
.key.back { fill: #e0f4ee }
.label { fill: #fff }
.label.back { fill: #0a6b58 }
.arrow.open { color: #3556d8 }
.arrow.replace { color: #c9540f }
.arrow.show { color: #9140bf }
.arrow.tab { color: #80869c }
.arrow.back { color: #22a084 }
.line { fill: none; stroke: currentColor; stroke-width: 1.8 }
.back .line { stroke-width: 1.3; stroke-dasharray: 4 3 }
.head { fill: currentColor }
.tail { fill: #fff; stroke: currentColor; stroke-width: 1.5 }
</style>
