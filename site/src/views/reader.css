article { padding-bottom: 1.5rem; }
article > div { scroll-margin: 1rem; }
.heading { padding: 0.9rem 1rem 0.2rem; }
article > div + .heading:has(h3) { margin-top: 1.2rem; border-top: 1px solid var(--border); }
h3 { margin: 0; font-size: 1.45rem; }
h4 { margin: 0; font-size: 1.08rem; }
.informative { padding: 0.3rem 1rem 0.3rem 5.5rem; }
.scope { margin: -0.4rem 1rem 0.3rem 5.5rem; color: var(--thread); font-size: 0.76rem; }
.heading .scope { margin: 0.1rem 0 0; }
.faded { color: light-dark(#77726a, #938d83); }
