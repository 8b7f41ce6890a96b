button { font: inherit; }
.remark { margin: 0; padding-left: 0.7rem; border-left: 2px dotted var(--input); color: var(--muted-foreground); font-size: 0.82rem; }
