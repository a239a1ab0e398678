<style>
text { font-family: Helvetica, Arial, "Liberation Sans", sans-serif; fill: #20243a }
.centered { text-anchor: middle }
.muted { fill: #666b80 }
.page { fill: #f1efe9 }
.band { fill: #fff }
.band.unreachable { fill: none; stroke: #b9b6ac; stroke-dasharray: 6 5 }
.outline { fill: #fff; stroke: #20243a; stroke-width: 2 }
.dialog .outline { fill: #fbf7fe; stroke-width: 1.5 }
.ink { fill: #20243a }
.wire { fill: #e8eaf1 }
.key.open { fill: #3556d8 }
.key.replace { fill: #c9540f }
.key.show { fill: #9140bf }
.key.back { fill: #e0f4ee }
.label { fill: #fff }
.label.back { fill: #0a6b58 }
</style>
