# How Many Barbers to Ask

A shelter's list of volunteer barbers. For each haircut day it estimates how many will come, from their replies and their records, and suggests just enough more to ask. It lets nobody be asked during the rest period that they chose.

A **coordinator** sets the days and keeps the list. **Helpers** press Ask, which logs the invitation and brings up the barber's number and a message to send. They then log the reply, and on the day, who turned up. [NOTES.md](NOTES.md) has the rules, and the questions that the brief left open.

## Starting it

    ADMIN_EMAIL=you@example.com ADMIN_PASSWORD=a-long-password stet run --watch

Open http://127.0.0.1:8081 and sign in with those, as the first coordinator. Invite helpers under Team. With no mail settings, each invitation's link is printed in the terminal. Coordinators can demote or disable each other.

`stet test --scripts` runs the tests, and `stet prove` the proofs. The tests and `--watch` need Node 22.15 or later, and test/full_size.py needs Python.

## What's proved
These hold for every change that the server can make (src/rules.stet), and are also checked as each is saved:
- An invitation is only added once the barber's rest period has passed since each of their other invitations, whichever day those were for.
- An invitation says who logged it and when. Only that person can remove it, within ten minutes, and only if it has never had a reply or a turnout.
- Nobody is invited while off the list, or to a day that has passed or is canceled. Turnout is only recorded for a day that has begun and isn't canceled. Working out today's date at the shelter is only tested.
- A reply doesn't change once its day has passed, or while it's canceled. A day isn't added in the past, or canceled while someone is recorded as having come.
- Only a coordinator changes the barbers, the days, the shelter's settings or someone else's name. A barber or a day that has any history isn't deleted.

These hold for the functions that do the sums (src/records.stet, src/rest.stet and src/suggestions.stet):
- Until their turnout is recorded, a confirmed barber counts as one, a refusal as none, and an unanswered invitation at the barber's rate.
- That rate is the share of their settled past invitations that they came to, rounded up to a billionth, or half if there are none.
- A barber is free to be asked exactly when they're on the list and their rest has passed since they were last asked.
- The line has just the free barbers, with the longest wait first. The number suggested is the fewest from its front that would fill the chairs, or all of them if that's still too few.

The only function that opens a barber's saved phone number and email address gives them to a helper only if that barber has an invitation for today or later (src/access.stet).

## What's only tested
- Gathering the right rows for those sums, adding up a day's estimate, and all that the screens show. The page tests compare figures and lists with answers that were worked out by hand.
- That an invitation which should be allowed is saved, and saved once, through races, lost replies, crashes and a restart.
- Signing in, what strangers are refused, and that no route gives away a hidden phone number or a helper's email address.
- The built server with 300 barbers, 100 coming days and 3,000 invitations.

The app can't know about a request that nobody logs.

## Where things are
src/ is the server. Start at state.stet, rules.stet and access.stet. site/src/ is the page, which starts at app.stet.

The page uses Stet's look, data table, dialogs, menus, toasts, combobox, avatars and icons. A day's barbers and the team are plain lists and not data tables, since their rows are mostly buttons, in a fixed order. A day's two lists aren't in tabs, since a helper needs to see both at once.

## Putting it online
Stet's pages are experimental. Run `stet accept` whenever the saved types change.

For a hosting service, run `stet release --verify --target x86_64-linux-gnu` and then `stet deploy docker`, which adds a Dockerfile and out/backup. Ship everything in out/, and give it these settings. `stet doc DEPLOY BACKUPS` has the rest.
- HOST=0.0.0.0 serves other machines, and PORT is 8080 by default. HOSTS lists the names that people call it by, separated by commas, such as notes.example.com or a router's nas.lan or nas.fritz.box. The server refuses any other, apart from an address or a local name such as localhost.
- STET_BEHIND_PROXY=https says that a proxy in front of it handles TLS. With no proxy, as on a local network, set it to `none`. Passwords and cookies then travel unencrypted.
- DATA is the folder that it saves in, which has to be on a disk that lasts. After the first start, set DATA_THERE=1, so that it won't start empty if that disk is missing. Back it up with `out/backup --from FOLDER --to NEW_FOLDER`, and never with cp.
- ADMIN_EMAIL and ADMIN_PASSWORD add a coordinator. Use an address that's yours, since its mail can reset the password. If no coordinator can sign in, a new address adds another.
- SMTP is the mail relay's HOST:PORT, and SMTP_LOGIN is user:password@HOST if it needs a login. MAIL_FROM is the sender's address, and SITE_URL is where a mail's links lead.
