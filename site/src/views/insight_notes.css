.question { display: grid; justify-content: stretch; gap: 0.1rem; padding: 0.55rem 0.75rem; border: 1px solid var(--border); border-radius: var(--radius); text-align: left; white-space: normal; }
.question:hover { border-color: var(--thread); }
.question span { font: 1.03rem/1.3 var(--font-heading); }
.question small { color: var(--thread); }
