<style>
  body { max-width: 42rem; margin: 3rem auto; padding: 0 1rem; background: #f3ead3; color: #33302a; font: 18px/1.4 Palatino, Georgia, serif; }
  h1, .subtitle { margin: 0 0 0.5rem; font-style: italic; text-align: center; }
  article { display: flex; align-items: start; gap: 1.5rem; padding: 1.5rem 0; border-bottom: 1px solid #dccfae; break-inside: avoid; overflow-wrap: anywhere; }
  h2 { margin: 0; font-size: 1.4rem; }
  article p { margin: 0.4rem 0; }
  em { color: #b83d29; }
  svg { flex: none; width: min(11rem, 32vw); border: 5px solid #fffdf7; box-shadow: 0 1px 4px #2a303a55; }
  .figure { fill: none; stroke: #b83d29; stroke-width: 6; stroke-linecap: round; }
  .scale-bar { fill: none; stroke: #33302a; stroke-width: 3; }
  .chart { position: relative; left: 50%; display: block; width: min(960px, 100vw - 3rem); margin: 1.5rem 0; border: 0; translate: -50%; stroke-linejoin: round; }
  .chart .wash { opacity: 0.999; }
  .chart .scale-bar { stroke-width: 1; }
  .chart text { fill: #4a3a28; stroke: #f6ecd2; stroke-width: 3; paint-order: stroke; font-style: italic; font-weight: bold; text-anchor: middle; }
  .chart .place-name { text-anchor: start; }
  .pin circle { fill: #fbf5e6d0; }
  .pin .count { stroke: #4a3a28; }
  .pin path { fill: none; stroke: #33281a; stroke-width: 1.7; stroke-linecap: round; }
  .pin text { font-style: normal; }
  .pin .star { fill: #b83d29; font-size: 13px; }
  @media print { .chart { width: 100%; } }
</style>
