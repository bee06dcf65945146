<style>
  text { font-family: DejaVu Sans, sans-serif; font-size: 12px; fill: #222 }
  .title { font-size: 14px; font-weight: bold }
  .plate { fill: #f4eee0 }
  .holes { stroke: #b3a68c; stroke-width: 4; stroke-linecap: round }
  .part { fill: #c5ced8; fill-opacity: .85; stroke: #3d4855; stroke-width: 1.5 }
  .cutter { fill: #c62828 }
  .area { fill-opacity: .15; stroke: #c62828; stroke-dasharray: 5 3 }
  .peg { fill: #1558b0 }
  .clamp { fill: #c96a00 }
  .body { fill: white; stroke: #c96a00; stroke-width: 5 }
</style>
