@import "stet/look";

/* Blueprint ink on drafting paper. Amber and red are kept for what's shaken or has given way. */
@palette { color: #2f4f9e; gray: warm }

:root {
  --font-heading: Charter, "Bitstream Charter", "Iowan Old Style", Georgia, serif;
  --radius: 6px;
}

/* Signing in, and accounts */
.sign-in { width: 100%; max-width: 24rem; margin-inline: auto }
.signed-out { visibility: hidden }
.sign-in-again { width: 26rem; border: 0; background: none; box-shadow: none }
.sign-in-again[open] { display: grid; gap: 1rem }
.sign-in-again > .row { order: -1 }
.sign-in-again::backdrop { background: var(--background) }
.lobby { padding-top: 12vh; text-align: center }
.lobby > p { margin-inline: auto }
.lobby .brand { display: flex; align-items: center; justify-content: center; gap: .6rem; font: 700 2rem var(--font-heading); text-decoration: none }
.lobby .card { margin: 1.5rem auto 0; text-align: start }
.short-form { max-width: 30rem }

/* Screens */
nav .badge { background: var(--warning-soft); color: var(--warning); font-weight: 600 }
.two-columns { display: grid; gap: 2rem 3rem; grid-template-columns: minmax(0, 1fr); align-items: start; margin-top: 1.5rem }
.stats + .two-columns { margin-top: 2.5rem }
.two-columns > *, .two-columns section { display: grid; grid-template-columns: minmax(0, 1fr); gap: 2rem }
.two-columns section { gap: .75rem }
.two-columns :is(section, article) > * { margin-block: 0 }
form:has(> .two-columns) { max-width: none }
@media (min-width: 60rem) {
  .two-columns { grid-template-columns: minmax(0, 4fr) minmax(0, 3fr) }
  .two-columns.even { grid-template-columns: repeat(2, minmax(0, 1fr)) }
}

.introduction svg { width: 1.75rem; height: 1.75rem; color: var(--primary-text) }
td.card-top { flex: none }
td.card-top.wrap { flex: 1 1 70%; margin-inline-start: 0; text-align: start }

/* Entries */
h1, .title, .written { overflow-wrap: anywhere }
.written { white-space: pre-wrap; line-height: 1.6 }
.credit { color: var(--muted-foreground); font-size: .875rem }
.credit b { color: var(--foreground); font-weight: 500 }
.entry-header h1 { margin-block: .4rem .2rem }

/* An assumption's tag is round and a decision's is square, as their boxes are on the map. */
.tag {
  flex: none;
  display: inline-block;
  min-width: 2.4rem;
  padding: .05rem .35rem;
  border: 1px solid var(--border);
  border-radius: 3px;
  background: var(--muted);
  color: var(--foreground);
  font: 600 .75rem/1.5 ui-monospace, monospace;
  text-align: center;
}
.tag.assumption { border-radius: 1rem; border-color: currentColor; background: var(--card); color: var(--primary-text) }

.remark { padding: .15rem 1rem; border-inline-start: 3px solid var(--primary) }
.remark.upheld { border-color: var(--success) }
.remark.ruled_false, .remark.withdrawal, .remark.cause { border-color: var(--destructive) }

.entry-link, .entry-label { display: flex; flex: 1; align-items: baseline; gap: .6rem; min-width: 0; color: inherit; text-decoration: none }
.entry-label .title { flex: 1; min-width: 0 }
.entry-label .badge { flex: none }
.entry-link:hover .title { text-decoration: underline }
.under-title { padding-inline-start: 3rem }
.version { display: grid; grid-template-columns: minmax(0, 1fr); gap: .6rem }
:is(.version, .change) details { border: 0 }

/* Tracing */
.dependents { max-height: 32rem }
.dependents .title { overflow: hidden; text-overflow: ellipsis; white-space: nowrap }
.shaken-card, .recheck-card { display: grid; grid-template-columns: minmax(0, 1fr); gap: .75rem; border-inline-start: 4px solid var(--warning-mark) }
.reason, .change { padding: .75rem; border-radius: var(--radius); background: var(--muted) }
.cause { margin-top: .5rem; font-size: .875rem }
.chain { display: grid; gap: .5rem; margin: 0; padding: 0; list-style: none }
.chain li { display: grid; gap: 0 .75rem; align-items: baseline; margin: 0 }
.chain li:last-child .title { font-weight: 600 }
.left-out { justify-self: start }
.joint { color: var(--muted-foreground); font: italic .9rem var(--font-heading) }
@media (min-width: 40rem) {
  .chain li { grid-template-columns: 6rem minmax(0, 1fr) }
  .joint { text-align: end }
  .cause { margin-inline-start: 7.85rem }
}

/* Rechecking */
.recheck-card { border-inline-start-color: var(--primary) }
.change, .then-and-now > div { display: grid; grid-template-columns: minmax(0, 1fr); gap: .6rem; align-content: start }
.then-and-now { display: grid; grid-template-columns: repeat(auto-fit, minmax(min(14rem, 100%), 1fr)); gap: .6rem }
.then-and-now > div { gap: .3rem; padding: .6rem .75rem; border-radius: var(--radius); background: var(--card) }
.change > *, .then-and-now > div > * { margin-block: 0 }
.swapped { display: flex; align-items: baseline; gap: .6rem; max-width: none }
.swapped .joint { min-width: 3.5rem }
.also label { display: flex; align-items: baseline; gap: .6rem }
.also input { flex: none; align-self: start }
.also small { display: block }
.accepted { font-size: .875rem }

/* Writing a decision */
textarea.tall { min-height: 12rem }
.picker { display: grid; grid-template-columns: minmax(0, 1fr); gap: .5rem; outline: none }
.ticked:empty { display: none }
.ticked li { margin: 0; padding: .3rem .5rem; min-height: 0; background: var(--selected) }
.ticked li.given-way { background: var(--destructive-soft) }
.picker [role=listbox] { grid-auto-rows: max-content; max-height: 19rem; overflow-y: auto; border: 1px solid var(--border); border-radius: var(--radius) }
.picker [role=option] { display: flex; min-height: auto; align-items: center; gap: .6rem; padding: .4rem .5rem; white-space: normal; cursor: pointer }
.tick-box { flex: none; display: grid; place-items: center; width: 1.15rem; height: 1.15rem; border: 1px solid var(--input); border-radius: 4px; color: transparent }
[aria-checked=true] .tick-box { border-color: var(--primary); background: var(--primary); color: var(--primary-foreground) }
