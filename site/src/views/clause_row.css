.clause {
  position: relative;
  display: grid;
  grid-template-columns: 4rem minmax(0, 1fr);
  gap: 0.2rem 0.5rem;
  align-items: baseline;
  padding: 0.55rem 1rem;
}
.clause p { grid-column: 2; }
p { margin: 0; }
.clause:hover { background: color-mix(in srgb, var(--chip) 35%, transparent); }
.clause.selected { background: color-mix(in srgb, var(--fill) 13%, transparent); box-shadow: inset 3px 0 var(--tone); }
.numeral { position: static; background: none; color: var(--tone); font-size: 0.85rem; font-weight: 700; }
/* When the focus comes back to a number, the rest of its row should be in sight too. */
.numeral { scroll-margin-block: 5rem; }
/* The number's button covers the whole row. */
.numeral::after { content: ""; position: absolute; inset: 0; }
.words { font: 1.03rem/1.4 var(--font-heading); }
.trail, .softened { font-size: 0.76rem; line-height: 1.6; color: var(--muted-foreground); }
.softened { font-style: italic; }
.origin { margin-right: 0.15rem; padding: 0.1rem 0.45rem; border-radius: 1rem; background: var(--chip); color: var(--foreground); white-space: nowrap; }
