@import "stet/look";

@palette { color: #2f6b4f; gray: warm }

:root {
  --font-heading: Charter, "Iowan Old Style", "Bitstream Charter", Georgia, serif;
  --font-size: 15px;
  --radius: 10px;
  --amber: #e9a820;
}

h1, h2, .author { overflow-wrap: anywhere }
.brand { font-family: var(--font-heading); font-size: 1.2rem }
.own-name { max-width: 10rem; overflow: hidden; text-overflow: ellipsis }
.shell nav a { position: relative }
.nav-count {
  min-width: 1.25rem;
  padding-inline: .35rem;
  border-radius: 1rem;
  background: var(--primary);
  color: var(--primary-foreground);
  font-size: .75rem;
  line-height: 1.25rem;
  text-align: center;
}
main.reading { max-width: 54rem }
main.reading form { max-width: none }
textarea { min-height: 6rem }
textarea.tall { min-height: 12rem }

.byline {
  overflow-wrap: anywhere;
  display: flex;
  flex-wrap: wrap;
  align-items: center;
  gap: .25rem .75rem;
  color: var(--muted-foreground);
  font-size: .85rem;
}
.byline strong { color: var(--foreground); font-size: .95rem }

.choices label { align-items: start }
.choices small { display: block; color: var(--muted-foreground) }

/* Topics */
.filters { display: flex; flex-wrap: wrap; align-items: end; gap: .75rem 1.5rem }
.filters [role=tablist] { flex: 9 1 auto; max-width: 100% }
.filters form { flex: 1 1 12rem }
.topics { margin: 0; padding: 0; list-style: none }
.topics li { display: grid; grid-template-columns: auto minmax(0, 1fr); gap: .9rem; padding-block: 1rem }
.topics li:first-child { padding-top: 0 }
.topics li + li { border-top: 1px solid var(--border) }
.topics h2 { font-size: 1.15rem }
.topics h2 a { color: inherit; text-decoration: none }
.topics h2 a:hover { color: var(--primary-text); text-decoration: underline }
.excerpt { margin-block: .15rem .5rem; color: var(--muted-foreground); overflow-wrap: anywhere }
.excerpt a { display: block; color: inherit; text-decoration: none }

/* Posts */
.post { display: grid; grid-template-columns: minmax(0, 1fr); gap: .75rem; scroll-margin-top: 5rem }
.post > :not(dialog) { margin-block: 0 }
.post.withheld { border: 1px dashed var(--border); background: none; box-shadow: none }
.words { font-size: 1rem; line-height: 1.6; white-space: pre-wrap; overflow-wrap: anywhere }
.post > .post-actions { display: flex; flex-wrap: wrap; align-items: center; justify-content: end; gap: .25rem; margin-block: -.25rem -.5rem }
.post-actions .ghost:not(:hover) { color: var(--muted-foreground) }
.own-post { display: grid; grid-template-columns: minmax(0, 1fr); gap: .5rem; overflow-wrap: anywhere }
.own-post > .row p { flex: 1 }
.reply-form footer { padding-top: 0; border: 0 }
.quote { display: grid; gap: .2rem; margin: 0; padding: .1rem .9rem; border-inline-start: 3px solid var(--border) }
.quote > * { margin: 0 }
.quote blockquote { padding: 0; border: 0; color: var(--muted-foreground); white-space: pre-wrap; overflow-wrap: anywhere }
.absence { display: flex; align-items: center; gap: .5rem; color: var(--muted-foreground) }

.notice {
  --tone: var(--primary);
  display: grid;
  gap: .35rem;
  padding: .8rem 1rem;
  border: 1px solid color-mix(in oklab, var(--tone) 35%, var(--card));
  border-radius: var(--radius);
  background: color-mix(in oklab, var(--tone) 9%, var(--card));
  overflow-wrap: anywhere;
}
.notice > * { margin-block: 0 }
.reasons { padding-inline-start: 1.2rem; list-style: disc }
.notice.is-danger { --tone: var(--destructive) }
.notice.is-warning { --tone: var(--amber) }

/* The queue and its cases */
.desk {
  display: grid;
  grid-template-columns: minmax(16rem, 23rem) minmax(0, 1fr);
  align-items: start;
  align-content: start;
  gap: 2.5rem;
  width: 100%;
  max-width: 76rem;
  margin-inline: auto;
  padding: 2rem clamp(1rem, 4vw, 2.5rem);
}
.desk > .empty { padding-block: 5rem }
.queue ol { display: grid; gap: .25rem; margin: 1rem -.6rem; padding: 0; list-style: none }
.queue a {
  display: grid;
  grid-template-columns: auto minmax(0, 1fr);
  gap: .3rem .75rem;
  padding: .6rem;
  border-radius: var(--radius);
  color: inherit;
  text-decoration: none;
}
.queue a:hover, .queue a[aria-current] { background: var(--card); box-shadow: 0 0 0 1px var(--border) }
.queue a[aria-current] { box-shadow: 0 0 0 2px var(--primary) }
.queue .weight { grid-row: span 2 }
.gist { overflow: hidden; text-overflow: ellipsis; white-space: nowrap }
.weight {
  display: grid;
  flex: none;
  place-items: center;
  width: 2.9rem;
  height: 2.9rem;
  border-radius: var(--radius);
  background: var(--muted);
  font-size: .85rem;
  font-weight: 700;
  line-height: 1.1;
  text-align: center;
}
.weight.is-hiding { background: color-mix(in oklab, var(--amber) 28%, var(--card)) }
.case, .case section { display: grid; grid-template-columns: minmax(0, 1fr); gap: .6rem }
.case { gap: 1.4rem }
.case h2 { margin-bottom: .3rem; font-family: var(--font-heading); font-size: 1.6rem }
.case h3, .queue h1, .queue p, .flags p, .ruling-panel p { margin-block: 0 }
.offenses { margin-block: .6rem 0; overflow-wrap: anywhere }
.case form { max-width: none }
.case textarea { min-height: 3rem }
.exhibit { padding: .9rem 1.1rem; overflow-wrap: anywhere }
.exhibit .quote { margin-bottom: .6rem }
.flags { display: grid; gap: .75rem; margin: 0; padding: 0; list-style: none }
.flags li { padding-inline-start: .75rem; border-inline-start: 3px solid var(--border) }
.past-ruling { display: grid; gap: .3rem }
.past-ruling + form { margin-top: .4rem; padding-top: 1rem; border-top: 1px solid var(--border) }
.is-reversed { color: var(--muted-foreground) }
.is-reversed .badge { filter: grayscale(1); text-decoration: line-through }
td.quoted { width: 45%; white-space: normal; overflow-wrap: anywhere }
.reversal { display: block; color: var(--muted-foreground) }
q { overflow-wrap: anywhere }

@media (max-width: 48rem) {
  .desk { grid-template-columns: minmax(0, 1fr) }
  .desk:has(.case) .queue { display: none }
  .nav-count { position: absolute; top: 0; left: calc(50% + .5rem) }
}

/* Suspensions and sweeps */
.suspension { width: min(100% - 2rem, 49rem); margin: 1.25rem auto 0 }
.step > small { display: block; color: var(--muted-foreground) }
td.step-note { width: 40%; white-space: normal; overflow-wrap: anywhere }
.step > button { margin-top: .4rem }
.step-form { white-space: normal }
.step-form p { margin-block: 0 }

/* The guide */
.guide figure { display: grid; gap: .4rem; margin-inline: 0 }

/* Signing in */
.welcome { margin-block: 6vh 1.5rem; text-align: center }
.welcome svg { width: 3rem; height: 3rem; margin-inline: auto; color: var(--primary-text) }
.sign-in { width: 100%; max-width: 24rem; margin-inline: auto }
.sign-in button { width: 100% }
.sign-in a { justify-self: center }
.signed-out { visibility: hidden }
.sign-in-again { width: 26rem; border: 0; background: none; box-shadow: none }
.sign-in-again[open] { display: grid; gap: 1rem }
.sign-in-again > .row { order: -1 }
.sign-in-again::backdrop { background: var(--background) }
fieldset[name=code] { display: contents }
