header { display: grid; grid-template-columns: minmax(0, 1fr); gap: 0.7rem; padding: 0.3rem 1rem 0; }
header :global([role="tab"]) { gap: 0.35rem; }
input { width: 100%; }
b { font-variant-numeric: tabular-nums; }
h3 { margin: 0; padding: 1.1rem 1rem 0.35rem; font-size: 1.1rem; }
ul { margin: 0; padding: 0; list-style: none; }
li { margin: 0; border-top: 1px solid var(--border); }

header { container-type: inline-size; }
@container (max-width: 34rem) {
  header :global([role="tablist"]) { display: grid; grid-template-columns: auto auto; gap: 0 1rem; }
  header :global([role="tab"]) { justify-content: start; }
}
