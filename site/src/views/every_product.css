.parts { display: grid; grid-template-columns: minmax(0, 1fr); gap: 0.9rem; }
section { display: grid; grid-template-columns: minmax(0, 1fr); gap: 0.6rem; padding: 1rem; }
h3 { margin: 0; font-size: 1.45rem; }
h4 { margin: 0.7rem 0 0; font-size: 1.1rem; }
p { margin: 0; }
.lead { font: 1.15rem/1.35 var(--font-heading); }
section :global(:is(table, thead, tbody, tr, th, td, div)) { background: none; }
section :global(:is(th, th *, td)) { white-space: normal; }
/* The columns' own widths are only the least that a phone needs. */
section :global(:is(col, th)) { width: 33% !important; }
.spinner { margin-right: 0.5rem; vertical-align: middle; }

ul { margin: 0; padding: 0; list-style: none; }
li { display: grid; grid-template-columns: 5rem minmax(0, 1fr); gap: 0.25rem 0.5rem; margin: 0; padding: 0.6rem 0; border-top: 1px solid var(--border); }
li p { grid-column: 2; }
li .name { grid-area: 1 / 1 / span 2; display: grid; place-content: start; justify-items: start; font-size: 0.85rem; line-height: 1.7; }
.words { font: 1.03rem/1.4 var(--font-heading); }
.words small { font: 700 0.72rem var(--font-sans); color: var(--muted-foreground); }
.earlier { color: var(--muted-foreground); }
.fact { font-size: 0.85rem; }

@media (max-width: 50rem) {
  section { padding-inline: 0.75rem; }
  li { grid-template-columns: minmax(0, 1fr); }
  li p, li .name { grid-area: auto; }
  li .name { display: flex; align-items: center; gap: 0.5rem; }
}
