<style>
  text { font-family: Helvetica, Arial, "Liberation Sans", sans-serif; font-size: 11px; fill: #1f2a30 }
  .paper { fill: #fff }
  .title { font-size: 22px; font-weight: bold }
  .lead { font-size: 13px }
  .small { font-size: 10px; fill: #55626a }
  .strong { font-weight: bold }
  .end { text-anchor: end }
  .middle { text-anchor: middle }
  .rule { stroke: #c9d1d4 }
  .here { fill: #fdf1cf; stroke: #d9a520 }
  .grid { stroke: #dfe5e7 }
  .night { fill: #fff; stroke: #1f2a30 }
  .shortest { fill: #14606e }
  .typical { fill: #7db8c0 }
  .longest { fill: #cfe6e9 }
  .dependable { fill: #14606e }
  .patchy .shortest { fill: #70777b }
  .patchy .typical { fill: #b4b9bc }
  .patchy .longest { fill: #e2e4e5; stroke: #55626a; stroke-dasharray: 3 2 }
  .fits { fill: #fff6dc; stroke: #1f2a30; stroke-width: 0.75 }
  .spills { fill: #c62f22; stroke: #fff }
  .could-come { fill: #e4d7fa; stroke: #6436b0; stroke-dasharray: 2 1.5 }
  .spoken { font-size: 12px; font-style: italic }
  .advice { fill: #6436b0 }
  .arrow { fill: none; stroke: #6436b0; stroke-width: 1.75 }
  .safe { fill: #23753a }
  .overrun { fill: #c62f22 }
  .unsure { fill: #f2b632 }
  .offer rect { fill: #e4d7fa; stroke: #6436b0; stroke-dasharray: 2 1.5 }
  .badge text { font-size: 9.5px; font-weight: bold; fill: #fff }
  .badge.unsure text { fill: #1f2a30 }
  .badge.offer text { fill: #6436b0 }
</style>
