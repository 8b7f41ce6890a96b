figure { margin: 0; padding: 0.3rem 1rem 0.6rem; }
figcaption { margin-top: 0.2rem; font-size: 0.78rem; color: var(--muted-foreground); }
figcaption strong { color: var(--obligation); }
.strip { overflow-x: auto; }
svg { display: block; width: 100%; min-width: 50rem; max-width: none; }

@media (max-width: 50rem) {
  svg { min-width: 68rem; }
}

text { font-size: 10px; fill: var(--muted-foreground); cursor: pointer; }
.block-number { font-size: 11px; font-weight: 700; fill: var(--foreground); }

rect { fill: var(--fill); cursor: pointer; }
rect:hover, rect.selected { stroke: var(--foreground); stroke-width: 2; }

.arcs { fill: none; stroke: var(--thread); stroke-width: 0.7; stroke-linecap: round; opacity: 0.4; pointer-events: none; }
.arcs:has(+ .traced) { opacity: 0.15; }
.traced { stroke: var(--foreground); stroke-width: 1.8; opacity: 1; }

.previewing :is(rect, .arcs) { opacity: 0.22; }
.previewing rect.would-add { fill: var(--obligation); opacity: 1; }
.previewing rect.would-lift { fill: transparent; stroke: var(--obligation); stroke-dasharray: 2 2; opacity: 1; }

@media (prefers-reduced-motion: no-preference) {
  rect, .arcs { transition: fill 0.25s, opacity 0.15s; }
}
