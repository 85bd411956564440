<style>
svg { font-family: "Helvetica Neue", Helvetica, Arial, sans-serif; font-size: 13px; fill: #1f2933 }
.paper { fill: #fff }
.title { font-size: 24px; font-weight: bold }
.heading { font-size: 15px; font-weight: bold }
.quiet { fill: #5c6873 }
.tick { font-size: 12px; fill: #5c6873 }
.entry { font-size: 12px }
.middle { text-anchor: middle }
.end { text-anchor: end }
.grid { stroke: #e9edf0 }
.slope { stroke: #5c6873 }
.frame { fill: none; stroke: #b9c2ca }
.gate { fill: #33414e; stroke: #33414e }
.booth { fill: #c75b00; stroke: #c75b00 }
.bay { fill: #1273b8; stroke: #1273b8 }
.curve { fill: none; stroke-width: 1.8; stroke-linejoin: round }
.gap { fill-opacity: 0.2; stroke: none }
.queue { fill: #c2184f; stroke: #c2184f }
.wait { fill: #12774a; stroke: #12774a }
.mark { stroke-width: 2.5 }
.leader { stroke-dasharray: 2 3 }
.box { fill: #fff }
.bar { stroke: none }
.divider { stroke: #fff }
.flowing { fill: #eef1f4 }
.unclear { fill: #c3cbd3 }
.on-booth, .on-bay { fill: #fff; font-weight: bold; font-size: 12px }
.on-flowing, .on-unclear { fill: #46525d; font-size: 12px }
.event { stroke-width: 2 }
.empty { stroke: #7a4fb5 }
.warning { fill: #8a5a00 }
text[class] { stroke: none }
</style>
