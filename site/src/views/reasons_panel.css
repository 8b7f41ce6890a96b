.reasons { display: grid; grid-template-columns: minmax(0, 1fr); gap: 0.6rem; align-content: start; }
aside { position: sticky; top: 1rem; max-height: calc(100dvh - 2rem); overflow-y: auto; padding: 0.9rem 1.1rem 1.2rem; }
header { display: flex; align-items: center; gap: 0.6rem; }
header h2:focus-visible { outline: 2px solid var(--ring); outline-offset: 2px; }
header button { margin-left: auto; }
.reasons :global(h2) { margin: 0; font-size: 1.25rem; }
.reasons :global(h3) { margin-top: 0.6rem; font: 700 0.72rem var(--font-sans); letter-spacing: 0.06em; text-transform: uppercase; color: var(--muted-foreground); }
.reasons :global(p) { margin: 0; }
.verdict { padding: 0.1rem 0.55rem; border: 1px solid; border-radius: 1rem; color: var(--tone); font-size: 0.75rem; font-weight: 700; white-space: nowrap; }
.quoted { font: 1.12rem/1.4 var(--font-heading); }
.entry { font: 0.98rem/1.35 var(--font-heading); }
.fact { justify-self: start; padding: 0.15rem 0.5rem; border-radius: var(--radius); background: var(--chip); font-size: 0.8rem; }
.contents { margin-inline: -1rem; }

ol, ul { display: grid; margin: 0; padding: 0; list-style: none; }
li { display: grid; gap: 0.25rem; margin: 0; }
.obstacles { gap: 0.7rem; }

/* A chain's links hang on a thread, which is dashed where it follows a reference. */
.chain li { position: relative; padding-left: 1.3rem; }
.chain .entry { position: relative; }
.chain .entry::before { content: ""; position: absolute; z-index: 1; left: -1.3rem; top: 0.35rem; width: 10px; height: 10px; border-radius: 50%; background: var(--foreground); }
.chain li:not(:last-child)::before { content: ""; position: absolute; left: 4px; top: 2.3rem; bottom: -2.3rem; border-left: 2px solid var(--input); }
.chain .by-start:not(:last-child)::before { top: 0.6rem; }
.chain li:has(+ .by-reference)::before { border-left: 2px dashed var(--thread); }
.lead-in { font-size: 0.76rem; font-style: italic; line-height: 1.5rem; color: var(--muted-foreground); translate: 0 0.15rem; }
.by-reference .lead-in { color: var(--thread); font-weight: 700; }
