.line-drawing { display: block; width: 100%; height: auto; border-radius: var(--radius); background: #f2f8fa }
.soil { fill: #e9dfcd }
.grass { fill: #9dbf94 }
.road { fill: #68737c }
.house { fill: #fff; stroke: #26333d; stroke-width: 2; stroke-linejoin: round }
.door { fill: #26333d }
.trench { fill: #fbf8f1 }
.pipe, .main { fill: none; stroke: #3d83a8; stroke-width: 5; stroke-linejoin: round }
.bad { fill: var(--rust) }
text { fill: #26333d; font-size: 14px; text-anchor: middle }
text.stretch { fill: var(--rust); font-size: 18px; font-weight: 700 }
