<style>
text { font-family: sans-serif; fill: #17254f }
.heading { font-size: 20px; font-weight: bold }
.title { font-weight: bold }
.note { font-size: 12px; fill: #5d6580 }
.paper { fill: #f7f5ef }
.frame { fill: #fff; stroke: #ddd8c9 }
.facet { stroke: #6d6652; stroke-linejoin: round }
.up { fill: #f3edda }
.down { fill: #dcd2b4 }
.flap { fill: #3f6fb0; opacity: 0.3 }
.crease { fill: none; stroke-width: 1.8 }
.crease.over { stroke: #1d4a9a; stroke-dasharray: 7 4 }
.crease.under { stroke: #b4412d; stroke-dasharray: 9 3 2 3 }
.arrow { fill: none; stroke: #17254f; stroke-width: 1.8; marker-end: url(#head) }
.arrow.under { stroke-dasharray: 2 3 }
.block { fill: #a8703a; fill-opacity: 0.85; fill-rule: evenodd; stroke: #5f3b17 }
.opened { fill: #1d3a78; stroke: #17254f; stroke-width: 0.5; stroke-linejoin: round }
</style>
<marker id="head" viewBox="0 0 10 10" refX="8" refY="5" markerWidth="6" markerHeight="6" orient="auto">
<path d="M0,0 10,5 0,10Z" fill="#17254f"/>
</marker>
