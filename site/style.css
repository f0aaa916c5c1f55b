@import "stet/look";

/* Lanyard orange on warm paper. */
@palette { color: #c2410c; gray: warm }

:root { --radius: 10px }

h1 { letter-spacing: -0.02em }
.stats { margin-block-end: 1.75rem }

/* The frame */
.logo {
  display: grid;
  place-items: center;
  inline-size: 1.9rem;
  block-size: 1.9rem;
  border-radius: 8px;
  background: var(--primary);
  color: var(--primary-foreground);
  font-weight: 800;
  letter-spacing: -0.05em;
}
.me { display: flex; align-items: center; gap: 0.5rem; color: inherit; text-decoration: none }
.eyebrow {
  margin: 0;
  color: var(--primary-text);
  font-size: 0.8rem;
  font-weight: 700;
  letter-spacing: 0.08em;
  text-transform: uppercase;
}

/* Forms */
.slim { max-inline-size: 32rem }
form.full { max-inline-size: none }
form.full .columns > * { flex: 1 1 22rem; align-self: start }
.hint { display: block; margin-block-start: 0.35rem; color: var(--muted-foreground) }
.hint .link { font-size: inherit }
.field-pairs {
  display: grid;
  gap: 1rem 1.5rem;
  grid-template-columns: repeat(auto-fit, minmax(max(min(100%, 15rem), 40%), 1fr));
}

/* Signing in */
.sign-in { width: 100%; max-width: 24rem; margin-inline: auto }
.sign-in h2 { font-size: 1.5rem }
.sign-in button { inline-size: 100% }
.signed-out { visibility: hidden }
.sign-in-again { width: 26rem; border: 0; background: none; box-shadow: none }
.sign-in-again[open] { display: grid; gap: 1rem }
.sign-in-again > .row { order: -1 }
.sign-in-again::backdrop { background: var(--background) }
fieldset[name=code] { display: contents }

/* Lists */
.list.compact > li { padding-block: 0.35rem }
.list > li > form { flex: 1 }

/* Pitches */
.pitches {
  display: grid;
  gap: 1rem;
  grid-template-columns: repeat(auto-fill, minmax(min(100%, 20rem), 1fr));
}
.pitch { display: flex; flex-direction: column; gap: 0.6rem; overflow-wrap: anywhere }
.pitch :is(h3, p, .tags) { margin: 0 }
.pitch h3 { font-size: 1.15rem; line-height: 1.3; text-wrap: pretty }
.pitch .tags { display: flex; flex-wrap: wrap; align-items: center; gap: 0.5rem }
.pitch .body { flex: 1; color: var(--muted-foreground); white-space: pre-line }
.pitch .from { display: flex; justify-content: space-between; gap: 1rem }
.pitch .from b { font-weight: 600 }
.pitch .booth { display: inline-flex; align-items: center; gap: 0.25rem; white-space: nowrap }
.pitch .booth svg { color: var(--primary-text) }

.category-counts {
  display: flex;
  flex-wrap: wrap;
  gap: 0.5rem;
  margin: 0;
  padding: 0;
  list-style: none;
}
.category-counts .badge { white-space: normal; overflow-wrap: anywhere }

/* Cards in a row are as tall as the tallest, so no exhibitor's text may make theirs huge. */
.pitch :is(h3, .from) { max-block-size: 5lh; overflow: auto }
.pitch .body { max-block-size: 18lh; overflow: auto }

/* What's below the dashes is like a ticket's stub. */
.pitch .stub {
  display: grid;
  gap: 0.75rem;
  margin-block-start: 0.25rem;
  padding-block-start: 0.85rem;
  border-block-start: 2px dashed var(--border);
}

.pitch[data-mark=interested] { border-color: var(--primary); box-shadow: 0 0 0 1px var(--primary) }
.pitch[data-mark=passed] { background: var(--muted); box-shadow: none }
.pitch[data-mark=passed] :is(h3, .from) { color: var(--muted-foreground) }

/* Tables */
.two-lines { display: grid; padding-block: 0.15rem; white-space: normal; overflow-wrap: anywhere }
.two-lines b { font-weight: 600 }
.two-lines small { color: var(--muted-foreground) }
.two-lines q { color: var(--primary-text); font-size: 0.85rem }
