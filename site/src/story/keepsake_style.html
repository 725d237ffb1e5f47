<style>
  body { max-width: 42rem; margin: 3rem auto; padding: 0 1rem; background: #f3ead3; color: #33302a; font: 18px/1.4 Palatino, Georgia, serif; }
  h1, .subtitle { margin: 0 0 0.5rem; font-style: italic; text-align: center; }
  article { display: flex; align-items: start; gap: 1.5rem; padding: 1.5rem 0; border-bottom: 1px solid #dccfae; break-inside: avoid; }
  h2 { margin: 0; font-size: 1.4rem; }
  article p { margin: 0.4rem 0; }
  em { color: #b83d29; }
  svg { flex: none; width: min(11rem, 32vw); border: 5px solid #fffdf7; box-shadow: 0 1px 4px #2a303a55; }
  .figure { fill: none; stroke: #b83d29; stroke-width: 6; stroke-linecap: round; }
  .scale-bar { fill: none; stroke: #33302a; stroke-width: 3; }
</style>
