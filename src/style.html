<style>
  body { font: 16px system-ui, sans-serif; max-width: 52rem; margin: 2rem auto; padding: 0 1rem; }
  h2 { font-size: 1rem; margin: 1.5rem 0 0.5rem; }
  dl, form { display: flex; flex-wrap: wrap; gap: 1rem 2rem; align-items: end; }
  dt, label { font-size: 0.85rem; color: #555; }
  dd { margin: 0; min-width: 5rem; font-size: 1.75rem; font-variant-numeric: tabular-nums; }
  input { display: block; width: 6rem; font: inherit; padding: 0.3rem; }
  input[type=text] { width: 12rem; }
  input:read-only { opacity: 0.6; }
  button { font: inherit; padding: 0.3rem 1rem; }
  table { width: 100%; border-collapse: collapse; font-size: 0.85rem; margin-bottom: 1rem; }
  th, td { padding: 0.25rem 0.5rem; border-bottom: 1px solid #ddd; text-align: right; }
  td { font-variant-numeric: tabular-nums; }
  th:last-child, td:last-child { text-align: left; }
  /* The earlier sweeps come with the panel, but their list may be long, so it goes below the forms. */
  body { display: flex; flex-direction: column; }
  #panel { display: contents; }
  #earlier { order: 1; }
  #offline { color: #b91c1c; }
</style>
