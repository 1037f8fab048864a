<style>
body { font: 15px/1.5 system-ui, sans-serif; color: #1f2933; background: #fff; margin: 2em; }
h2 { margin-top: 1.6em; }
table { border-collapse: collapse; font-variant-numeric: tabular-nums; }
th, td { padding: 0.25em 0.7em; border-bottom: 1px solid #d9e0e6; }
.left { text-align: left; }
.right { text-align: right; white-space: nowrap; }
.note { color: #52606d; }
svg text { font: 13px monospace; fill: #1f2933; }
svg .detail { font-size: 12px; fill: #52606d; }
polyline { fill: none; stroke: #7b8794; stroke-linejoin: round; marker-end: url(#head); }
marker path { fill: #7b8794; }
.state rect { fill: #eef6ee; stroke: #4c8c55; }
.alarm rect { fill: #fdeeea; stroke: #c4452b; stroke-width: 2; }
.outside rect { fill: #fff; stroke: #9aa5b1; stroke-dasharray: 4 4; }
</style>
