@import "stet/look";

@palette { color: #23406e; gray: warm }

:root {
  --radius: 6px;
  --code-min-height: 20rem;
  --code-max-height: max(24rem, 100dvh - 25.5rem);
  --font-heading: Charter, "Iowan Old Style", Georgia, "Liberation Serif", serif;
  --obligation: light-dark(#b0301c, #ff917c);
  --recommendation: light-dark(#1f62ad, #86b9f5);
  --permission: light-dark(#23724f, #7fd1a6);
  --thread: light-dark(#8a5a00, #e5b65c);
  --desk: light-dark(#f6f3ec, #171614);
  --paper: light-dark(#fffefb, #211f1c);
  --chip: light-dark(#efe9db, #37332c);
}

body { min-height: 100dvh; background: var(--desk); }
h1, h2, h3, h4 { font-family: var(--font-heading); letter-spacing: 0; }

.page { display: grid; grid-template-columns: 19.5rem minmax(0, 1fr); align-items: start; }

.masthead {
  grid-column: 1 / -1;
  display: flex;
  flex-wrap: wrap;
  align-items: center;
  gap: 0.5rem 0.8rem;
  padding: 0.65rem 1.4rem;
  background: #1b2a44;
  color: #fff;
}
.masthead hgroup { flex: 1 1 14rem; display: block; }
.masthead h1 { font-size: 1.3rem; line-height: 1.2; }
.masthead p { margin: 0; font-size: 0.78rem; color: #c3cde0; }
.masthead nav { display: flex; flex-wrap: wrap; gap: 0.2rem; }
.masthead a { padding: 0.4rem 0.8rem; border-radius: var(--radius); color: #dbe3f2; font-weight: 600; text-decoration: none; outline-color: #fff; }
.masthead a:hover { background: #ffffff1f; }
.masthead a[aria-current] { background: #f6f3ec; color: #1b2a44; }
.seal { font: 2rem/1 var(--font-heading); color: #ffab96; }

.sidebar { position: sticky; top: 0; max-height: 100dvh; overflow-y: auto; padding: 1.1rem 0.5rem 1.5rem 0.9rem; }

main { display: grid; grid-template-columns: minmax(0, 1fr); gap: 0.9rem; max-width: 88rem; padding: 1.1rem 1.4rem 3rem 0.9rem; }
main.alone { grid-column: 1 / -1; justify-self: center; width: 100%; max-width: 60rem; }

main > header { display: flex; flex-wrap: wrap; align-items: center; gap: 0.6rem 1rem; }
.headline { flex: 1 1 18rem; }
.headline p { max-width: none; }
.headline h2 { font-size: 1.9rem; font-weight: 400; line-height: 1.15; }
.headline strong { color: var(--obligation); }

.workspace { display: grid; grid-template-columns: minmax(0, 1fr) clamp(21rem, 37%, 30rem); gap: 0.9rem; align-items: start; }
@media (max-width: 74rem) {
  .workspace { grid-template-columns: minmax(0, 1fr); }
}

.sheet { border: 1px solid var(--border); border-radius: 8px; background: var(--paper); overflow-wrap: anywhere; }

/* A square's tooltip lies over its neighbors, which have to stay within reach. */
.tip { pointer-events: none; }

/* A verdict has a tone for its text, and a fill for its squares. */
.is-obligation { --tone: var(--obligation); --fill: light-dark(#c9452d, #f0806a); }
.is-recommendation { --tone: var(--recommendation); --fill: light-dark(#4f8fd6, #5f9be0); }
.is-permission { --tone: var(--permission); --fill: light-dark(#7fc4a0, #4f9f77); }
.is-excluded { --tone: var(--muted-foreground); --fill: light-dark(#e4dfd3, #3a3731); }
.swatch { flex: none; display: inline-block; width: 0.65rem; height: 0.65rem; border-radius: 2px; background: var(--fill); }

@media (max-width: 50rem) {
  .page { grid-template-columns: minmax(0, 1fr); }
  .masthead, main { padding-inline: 0.75rem; }
  .masthead nav { gap: 0; }
  .masthead a { padding-inline: 0.35rem; font-size: 0.82rem; }
  .headline { flex-basis: 100%; }
  .headline h2 { font-size: 1.4rem; }
}
