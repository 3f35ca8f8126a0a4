@import "stet/look";

/* The build works out the page's colors from this one, a barber pole's blue. */
@palette { color: #1f4e8c; gray: warm }

:root {
  --font-heading: "Iowan Old Style", "Palatino Linotype", Palatino, Georgia, serif;
  --pole: repeating-linear-gradient(-55deg, #c8372d 0 10px, #fff 0 20px, #1f4e8c 0 30px, #fff 0 40px);
}

body::before { content: ""; display: block; height: 5px; background: var(--pole) }
.brand { font-family: var(--font-heading); font-size: 1.15rem }
.account-link { --gap: 0.5rem; color: inherit; text-decoration: none }

/* Signing in */
.doorway { max-width: 30rem; padding-block-start: 10vh }
.doorway > hgroup { justify-items: center; text-align: center }
.doorway > hgroup > svg { width: 3rem; height: 3rem; margin-inline: auto; color: var(--primary-text) }
.sign-in { width: 100%; max-width: 24rem; margin-inline: auto }
.signed-out { visibility: hidden }
.sign-in-again { width: 26rem; border: 0; background: none; box-shadow: none }
.sign-in-again[open] { display: grid; gap: 1rem }
.sign-in-again > .row { order: -1 }
.sign-in-again::backdrop { background: var(--background) }
fieldset[name=code] { display: contents }

/* Shared by the screens */
.back-link { display: inline-flex; align-items: center; gap: 0.3rem; width: fit-content; text-decoration: none }
.form-dialog { width: 32rem }
.pair { display: grid; grid-template-columns: repeat(auto-fit, minmax(11rem, 1fr)); gap: 1rem }
.contact a { display: inline-flex; align-items: center; gap: 0.4rem; overflow-wrap: anywhere }
.note { white-space: pre-line; overflow-wrap: anywhere }
.hint { display: block; margin-block-start: 0.3rem; color: var(--muted-foreground) }
.settings { max-width: 32rem }

/* The list of days */
.day-cards { display: grid; grid-template-columns: repeat(auto-fill, minmax(min(19rem, 100%), 1fr)); gap: 1rem; padding: 0; list-style: none }
.day-cards:empty { display: none }
.day-card { position: relative; margin: 0 }
.day-card:hover { border-color: var(--primary-text) }
.day-card h3 { font-family: var(--font-heading); font-size: 1.25rem }
.day-card h3 a { color: inherit; text-decoration: none }
.day-card h3 a::after { content: ""; position: absolute; inset: 0 }
.day-card.canceled h3 { color: var(--muted-foreground); text-decoration: line-through }

/* One day */
a.name { color: inherit; font-weight: 600; text-decoration: none }
a.name:hover { text-decoration: underline }
