@import "stet/look";

@palette { color: #2f6b4f; gray: warm }

:root {
  --font-heading: Charter, "Iowan Old Style", "Bitstream Charter", Georgia, serif;
  --font-size: 15px;
  --radius: 10px;
}

h1, h2, .author { overflow-wrap: anywhere }
.brand { font-family: var(--font-heading); font-size: 1.2rem }
.own-name { max-width: 10rem; overflow: hidden; text-overflow: ellipsis }
main.reading { max-width: 54rem }
main.reading form { max-width: none }
textarea { min-height: 6rem }
textarea.tall { min-height: 12rem }

.byline {
  display: flex;
  flex-wrap: wrap;
  align-items: center;
  gap: .25rem .75rem;
  color: var(--muted-foreground);
  font-size: .85rem;
}
.byline strong { color: var(--foreground); font-size: .95rem }

.choices label { align-items: start }
.choices small { display: block; color: var(--muted-foreground) }

/* Topics */
.filters { display: flex; flex-wrap: wrap; align-items: end; gap: .75rem 1.5rem }
.filters [role=tablist] { flex: 9 1 auto; max-width: 100% }
.filters form { flex: 1 1 12rem }
.topics { margin: 0; padding: 0; list-style: none }
.topics li { display: grid; grid-template-columns: auto minmax(0, 1fr); gap: .9rem; padding-block: 1rem }
.topics li:first-child { padding-top: 0 }
.topics li + li { border-top: 1px solid var(--border) }
.topics h2 { font-size: 1.15rem }
.topics h2 a { color: inherit; text-decoration: none }
.topics h2 a:hover { color: var(--primary-text); text-decoration: underline }
.excerpt { margin-block: .15rem .5rem; color: var(--muted-foreground); overflow-wrap: anywhere }

/* Posts */
.post { display: grid; grid-template-columns: minmax(0, 1fr); gap: .75rem; scroll-margin-top: 5rem }
.post > * { margin-block: 0 }
.post.withheld { border: 1px dashed var(--border); background: none; box-shadow: none }
.words { font-size: 1rem; line-height: 1.6; white-space: pre-wrap; overflow-wrap: anywhere }
.post-actions { display: flex; flex-wrap: wrap; align-items: center; justify-content: end; gap: .25rem; margin-block: -.25rem -.5rem }
.post-actions .ghost:not(:hover) { color: var(--muted-foreground) }
.reply-form footer { padding-top: 0; border: 0 }
.absence { display: flex; align-items: center; gap: .5rem; color: var(--muted-foreground) }

.notice {
  --tone: var(--primary);
  display: grid;
  gap: .35rem;
  padding: .8rem 1rem;
  border: 1px solid color-mix(in oklab, var(--tone) 35%, var(--card));
  border-radius: var(--radius);
  background: color-mix(in oklab, var(--tone) 9%, var(--card));
  overflow-wrap: anywhere;
}
.notice > * { margin-block: 0 }
.notice ul { padding-inline-start: 1.2rem; list-style: disc }
.notice.is-warning { --tone: var(--warning) }

/* Signing in */
.welcome { margin-top: 6vh; text-align: center }
.welcome svg { width: 3rem; height: 3rem; margin-inline: auto; color: var(--primary-text) }
.sign-in { width: 100%; max-width: 24rem; margin-inline: auto }
.signed-out { visibility: hidden }
.sign-in-again { width: 26rem; border: 0; background: none; box-shadow: none }
.sign-in-again[open] { display: grid; gap: 1rem }
.sign-in-again > .row { order: -1 }
.sign-in-again::backdrop { background: var(--background) }
fieldset[name=code] { display: contents }
