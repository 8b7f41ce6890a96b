aside { display: grid; gap: 0.6rem; align-content: start; }
fieldset { display: grid; gap: 0; margin: 0; padding: 0; border: 0; min-width: 0; }
legend { margin: 0; padding: 0 0.5rem; font-size: 0.75rem; font-weight: 600; color: var(--muted-foreground); }
legend h2 { margin-bottom: 0.3rem; }
h2 { font-size: 1.1rem; color: var(--foreground); }

header { display: flex; flex-wrap: wrap; align-items: baseline; justify-content: space-between; padding: 0.4rem 0.5rem 0; }
header p { width: 100%; margin: 0; color: var(--muted-foreground); }
fieldset p { margin: 0 0.5rem 0.3rem; color: var(--muted-foreground); }
p, header button { font-size: 0.75rem; }

.choice {
  display: flex;
  align-items: center;
  gap: 0.55rem;
  width: 100%;
  min-height: 1.75rem;
  padding: 0.15rem 0.5rem;
  border-radius: var(--radius);
  font-weight: 400;
  line-height: 1.3;
  cursor: pointer;
}
.choice:hover { background: var(--accent); }
.choice:has(:checked) { font-weight: 600; }
.choice input { flex: none; margin: 0; }
.choice small { display: block; font-size: 0.72rem; font-weight: 400; color: var(--muted-foreground); }

.impact { margin-left: auto; font-size: 0.78rem; font-variant-numeric: tabular-nums; white-space: nowrap; }
.total { flex: none; min-width: 2.4rem; margin-left: auto; color: var(--muted-foreground); font-size: 0.78rem; font-weight: 700; text-align: center; }
.choice:has(:checked) .total { color: var(--obligation); }
.lifted { color: var(--muted-foreground); }
.added {
  display: inline-block;
  min-width: 2.4rem;
  padding: 0.1rem 0.4rem;
  border-radius: 1rem;
  background: color-mix(in srgb, var(--obligation) 11%, transparent);
  color: var(--obligation);
  font-weight: 700;
  text-align: center;
}
.added.zero { background: none; color: var(--muted-foreground); }

.opener { border: 1px solid var(--input); background: var(--paper); }
.done { position: sticky; bottom: 0; width: 100%; margin-top: 0.8rem; box-shadow: 0 1.2rem 0 1.6rem var(--popover); }

@media (pointer: coarse) {
  .choice { min-height: 2.5rem; }
}
