<style>
  body { font: 1rem/1.5 Georgia, serif; color: #222; max-width: 64rem; margin: 2rem auto; padding: 0 1rem; overflow-wrap: break-word; }
  h1, h2 { font-weight: normal; line-height: 1.2; }
  a { color: #1a4f8b; }
  .description { white-space: pre-line; max-width: 44rem; }
  table { border-collapse: collapse; width: 100%; }
  th, td { padding: 0.4rem 0.6rem; border-bottom: 1px solid #ddd; text-align: left; vertical-align: top; }
  thead th { position: sticky; top: 0; background: #f4f1ea; }
  th:last-child, td:last-child { text-align: right; }
  td ul { list-style: none; margin: 0; padding: 0; }
  summary { cursor: pointer; }
</style>
