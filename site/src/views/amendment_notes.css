strong { color: var(--obligation); }
dl { display: grid; grid-template-columns: max-content 1fr; gap: 0.35rem 0.7rem; padding-top: 0.8rem; border-top: 1px solid var(--border); font-size: 0.8rem; }
dt, dd { margin: 0; }
