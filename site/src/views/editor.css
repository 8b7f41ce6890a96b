aside { --gap: 0.7rem; padding: 0.9rem 1.1rem 1.2rem; }
h2 { font-size: 1.25rem; }
code { white-space: nowrap; }
aside :global(:is(th, td)) { padding-inline: 0.25rem; font-size: 0.78rem; }
