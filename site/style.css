@import "stet/look";

/* The build works out the page's colors from this one, a barber pole's blue. */
@palette { color: #1f4e8c; gray: warm }

:root {
  --font-heading: "Iowan Old Style", "Palatino Linotype", Palatino, Georgia, serif;
  --pole: repeating-linear-gradient(-55deg, #c8372d 0 10px, #fff 0 20px, #1f4e8c 0 30px, #fff 0 40px);
}

body::before { content: ""; display: block; height: 5px; background: var(--pole) }
.brand { font-family: var(--font-heading); font-size: 1.15rem }
.account-link { --gap: 0.5rem; color: inherit; text-decoration: none }

/* Signing in */
.doorway { max-width: 30rem; padding-block-start: 10vh }
.doorway > hgroup { justify-items: center; text-align: center }
.doorway > hgroup > svg { margin-block-end: 0.5rem; width: 3rem; height: 3rem; margin-inline: auto; color: var(--primary-text) }
.sign-in { width: 100%; max-width: 24rem; margin-inline: auto }
.signed-out { visibility: hidden }
.sign-in-again { width: 26rem; border: 0; background: none; box-shadow: none }
.sign-in-again[open] { display: grid; gap: 1rem }
.sign-in-again > .row { order: -1 }
.sign-in-again::backdrop { background: var(--background) }

/* Shared by the screens */
.back-link { display: inline-flex; align-items: center; gap: 0.3rem; width: fit-content; text-decoration: none }
.form-dialog { width: 32rem }
.pair { display: grid; grid-template-columns: repeat(auto-fit, minmax(11rem, 1fr)); gap: 1rem }
.contact { --gap: 0.4rem 1.5rem }
main > .contact { margin-block-end: 1.5rem }
.contact a { display: inline-flex; align-items: center; gap: 0.4rem; overflow-wrap: anywhere }
.alert { max-width: none }
.note { white-space: pre-line; overflow-wrap: anywhere }
.hint { display: block; margin-block-start: 0.3rem; color: var(--muted-foreground) }
.settings { max-width: 32rem }
.settings input { width: 100% }

/* The list of days */
.day-cards { display: grid; grid-template-columns: repeat(auto-fill, minmax(min(19rem, 100%), 1fr)); gap: 1rem; padding: 0; list-style: none }
.day-cards:empty { display: none }
.day-card { position: relative; margin: 0 }
.day-card:hover { border-color: var(--primary-text) }
.day-card h3 { font-family: var(--font-heading); font-size: 1.25rem }
.day-card h3 a { color: inherit; text-decoration: none }
.day-card h3 a::after { content: ""; position: absolute; inset: 0 }
.day-card.canceled h3 { color: var(--muted-foreground); text-decoration: line-through }

/* One day */
a.name { color: inherit; font-weight: 600; text-decoration: none }
a.name:hover { text-decoration: underline }
.share { font-size: 0.9em; color: var(--muted-foreground); font-variant-numeric: tabular-nums; text-align: end }
.two-lists { display: flex; flex-wrap: wrap; align-items: start; gap: 2rem 3rem }
.two-lists.roster-first { flex-direction: row-reverse } /* Side by side, the lists keep their places. */
.two-lists > section { flex: 2 1 20rem }
.two-lists > .larger { flex: 3 1 34rem }
.people { margin: 0; padding: 0; list-style: none }
.people:empty { display: none }
.person-row { display: flex; flex-wrap: wrap; align-items: center; gap: 0.5rem 0.75rem; margin: 0; padding-block: 0.65rem }
.person-row + .person-row { border-block-start: 1px solid var(--border) }
.who { flex: 1 1 8rem; min-width: 0; overflow-wrap: anywhere }
.who small { display: block; text-wrap: balance; color: var(--muted-foreground) }
.who .mark { margin-block-start: 0.25rem }
.choices { display: flex; flex-wrap: wrap; align-items: center; gap: 0.5rem 0.75rem }
.choices.below { flex-basis: 100%; justify-content: space-between; padding-inline-start: 2.75rem }
@media (width < 40rem) { .choices { flex-basis: 100%; padding-inline-start: 2.75rem } }
.segmented .choice-confirmed[aria-pressed=true],
.segmented .choice-came[aria-pressed=true] { background: var(--success-soft); color: var(--success) }
.segmented .choice-refused[aria-pressed=true],
.segmented .choice-absent[aria-pressed=true] { background: var(--destructive-soft); color: var(--destructive) }
.mark-the-rest { margin-block-start: 0.75rem }
.walk-in-form { max-width: 24rem }
.walk-in-form input { width: 100% }

/* The forecast and its chairs */
:root { --likely: color-mix(in oklab, var(--primary-text) 38%, var(--card)) }
.forecast { display: flex; flex-wrap: wrap; align-items: center; justify-content: space-between; gap: 1.5rem 3rem }
.forecast > .stack { flex: 3 1 18rem }
.forecast .verdict { font-family: var(--font-heading); font-size: 1.9rem; line-height: 1.2 }
.sum { display: grid; flex: 1 1 17rem; gap: 0.5rem; margin: 0 }
.sum > div { display: flex; align-items: baseline; justify-content: space-between; gap: 1rem }
.sum dd { margin: 0; font-variant-numeric: tabular-nums; white-space: nowrap }
.sum .total { padding-block-start: 0.5rem; border-block-start: 1px solid var(--border); font-size: 1.15rem; font-weight: 600 }
.swatch { display: inline-block; width: 0.75rem; height: 0.75rem; margin-inline-end: 0.5rem; border-radius: 3px; background: var(--likely) }
.swatch.certain { background: var(--primary) }

.gauge { --size: 2.4rem; display: flex; flex-wrap: wrap; gap: 0.4rem }
.forecast .gauge { --size: 3.25rem }
.chair { position: relative; display: grid; place-items: center; width: var(--size); height: var(--size); overflow: hidden; border: 1px dashed var(--input); border-radius: 0.6rem; color: var(--muted-foreground) }
.chair .fill { position: absolute; inset-block: 0; inset-inline-start: 0; background: var(--likely); transition: width 0.3s }
.chair svg { position: relative; width: 55%; height: 55% }
.chair.certain { border: 0; color: var(--primary-foreground) }
.chair.certain .fill { background: var(--primary) }
.gauge, .swatch { print-color-adjust: exact }

/* Getting in touch */
.message { --gap: 0.75rem; padding: 1rem; border-radius: 1rem 1rem 1rem 0.2rem; background: var(--selected) }

/* Importing */
.import-form { max-width: none }
.import-form textarea { width: 100%; text-overflow: clip; min-height: 7rem; max-height: 16rem; font-family: var(--font-mono, monospace) }
.preview { scroll-margin-block-start: 4.5rem }
.preview .alert { overflow-wrap: anywhere }
.preview .alert ul { margin-block: 0.4rem 0 }
.preview td:has(.row-details) { flex-basis: 100% }
.row-details { margin: 0; padding: 0; list-style: none; white-space: pre-line; overflow-wrap: anywhere; text-align: start }
.row-details li { margin: 0 }
.row-details .kept { color: var(--warning) }

/* Getting started */
.steps { display: grid; gap: 0.6rem; margin: 0; padding: 0; list-style: none }
.steps li { display: flex; align-items: center; gap: 0.6rem; margin: 0 }
.steps .done, .steps .done a { color: var(--muted-foreground) }
.steps .done svg { color: var(--success) }
