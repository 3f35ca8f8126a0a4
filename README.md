# How Many Barbers to Ask

This web app helps a shelter fill the chairs on its haircut days without wearing out its volunteer barbers. It estimates how many will come, from their replies and their records, and suggests just enough more to ask. It lets nobody be asked during the rest period that they chose.

A **coordinator** sets the days and keeps the list of barbers. **Helpers** ask the barbers, and log their replies and who turned up. The app sends barbers nothing itself, so helpers phone or write to them. [NOTES.md](NOTES.md) has the rules.

## Filling a haircut day
Start the app from this folder.

    ADMIN_EMAIL=you@example.com ADMIN_PASSWORD=a-long-password stet run

1. Open http://127.0.0.1:8080, and sign in with that address and password. You're the first coordinator.
2. Press **Add a day**, choose a date next week, give it 2 chairs, and press **Save**.
3. Under **Barbers**, press **Import** and paste this sheet. Press **Preview**, and then **Confirm the import**. The last three columns are each barber's *earlier record*, from before the app.

       Name,Phone,Rest days,Last asked,Asked,Came
       Malik,555 0101,14,2026-11-07,4,3
       Rosa,555 0102,28,2026-12-05,2,2
       Nina,,,,,

4. Under **Team**, invite Ann as a helper, at ann@example.com. With no mail settings, her link is printed in the terminal. Open it, choose a password, and sign in as her.
5. Open the day. It says "Ask 3 more", and suggests Nina, Malik and Rosa, beginning with whoever has gone longest without being asked.
6. Press **Ask** beside each in turn, and then **Done**. Ask logs the invitation, begins the barber's rest, and shows their number and a message to send. Nina is new and counts as half, Malik came 3 times of 4, and Rosa came both times, so the estimate goes to 0.5, 1.25 and 2.25. The day now says "Enough have been asked".
7. Press **Confirmed** for Malik and Rosa. Each then counts as one, so the estimate is 2.5, and the day says "Every chair is taken".

On the day itself, the same screen has **Came** and **Didn't come**, which go into each barber's rate for later days. Before real use, set the shelter's name and time zone under **Shelter**.

## What a shelter should know
- A rest belongs to a name on the list, so someone who is listed as both Mike and Michael has two. Importing an old sheet after a rename does that. An import only warns of it if the address or the number's digits are exactly the same, and the form never warns.
- An import takes a new volunteer for a former one with the same name. It replaces that one's number and leaves them off the list, which the preview doesn't say.
- Two stray quotes in a sheet, such as ditto marks, can join its rows. With commas that only brings a warning, and it goes unnoticed if both are on one line or have no separator between them, so read the preview.
- A coordinator can end a rest sooner by editing it. A rest from an earlier record also ends with no warning if the barber is deleted, and moves if the shelter's time zone changes.
- A barber who is taken off the list still counts toward any day that they were asked to, even one that's put back on.
- Changing a day's hours keeps its confirmations, and nobody is prompted to tell the barbers.
- A refusal can't be logged while its day is canceled, so if the day is put back on, that barber counts at their rate and is marked to be asked again.
- When a day is back on, every helper is asked to tell the same barbers, until those reply.
- A reply that's pressed by mistake makes a mistaken invitation permanent, even once it's cleared. So one helper could ask everyone who is free, read their numbers, and leave them all resting.
- A helper can see the number of any barber who can be asked, by pressing Ask, and nothing stops them from keeping it.
- Any helper can change an old turnout, and so a barber's rate, and the screens don't say who did.
- The screens show an account's current name, which its owner can change to anyone's, even Coordinator.
- A search can miss a real reply. That happens if the saved number has an extension, a second number or a (0) in it, or if an address is pasted with a name, as in `Malik <malik@fades.example>`.
- The app doesn't know when the haircuts end. It suggests barbers until midnight, and takes a helper's word that there's still time.
- The app knows only what's logged. It can't tell whether a barber whose invitation is taken back was contacted, whether a confirmation was given before a cancellation, or whether an earlier record counts a day that's in the app too.
- An invitation to the team from a release that didn't record senders stays when its sender is removed. After upgrading, delete those under Team, or send them again.

## What's proved
`stet prove` shows that these hold for every input. The claims beside the code are exact, and src/rules.stet and src/brief.stet are the places to start.
- **Rests.** Ask accepts a barber exactly when they're on the list, have rested since each invitation and their earlier record, and aren't on the day yet, and the day has neither passed nor been canceled. Nothing that a helper does shortens a rest.
- **Estimates.** A day's estimate counts a confirmed barber as one, a refusal as none, and an unanswered invitation at the barber's past rate, or half if they're new. Once it's recorded whether they came, that counts instead. The suggestions are the fewest that would fill the chairs, or everyone if that's too few, from just those whom Ask would accept, with the longest wait first.
- **Invitations.** Each says which account logged it and when. Only a coordinator can take one back, and only if it has never had a reply or a turnout, and that leaves a true record. No confirmation is left on a canceled day that's opened again.
- **The list and the days.** Only a coordinator changes the barbers, the days or the shelter's settings. If the server accepts a barber's or a day's details, it saves the ones that it was sent.
- **Imports.** One that's accepted saves just what its preview showed, and shortens no rest period. It makes no date last asked sooner, and changes no barber if it's repeated at once.
- **Privacy.** Unless a barber has an invitation for today or later, a helper learns nothing of their saved number and address from a day's screen, a barber's screen or the search. A barber's note isn't hidden, whatever is in it.

The proofs take Stet's word for its store and for who is signed in, and the server's for the time. They don't cover a call that panics, and the rules on changes don't cover rows that an earlier release saved.

## What's only tested
- Working out the date at the shelter, and the last minute of a date, is only tested, though the proofs rely on both.
- Reading a sheet is only tested. That takes in its problems and warnings, whether the preview's new values are the sheet's, and which spellings are the same name.
- That a search lists the right barbers is only tested, though its comparison of two numbers' digits is proved.
- Everything that the screens draw is only tested, including the messages, the rounding and the question on the day.
- That replies, turnouts and a coordinator's changes are accepted when they should be is only tested. So is the rest of what the screens are sent. Random histories compare most of that with a plain version of the app, in src/model.tests.
- Signing in, the team's accounts, people who act at once, lost replies and crashes are only tested. So is the built server with 300 barbers, 3,000 invitations and imports of 1,000 barbers.

A few things aren't proved, but are checked on every call. Each field is within its limits, an earlier record's fields agree, an imported barber's id is new, and no invitation to the team outlasts its recorded sender.

## Working on it
The server is in src/, the page is in site/src/, and what both use is in share/. Start at src/state.stet and site/src/app.stet, and read [AGENTS.md](AGENTS.md) before you change anything.

`stet test --scripts` runs the tests, which need Node 22.15 or later and Python. `stet test src/turnouts.tests --browser` also measures a day's layout in Chromium. To see each edit as you make it, run this and open http://127.0.0.1:8081. Its first two settings make the printed links lead there too.

    SMTP=log SITE_URL=http://127.0.0.1:8081 ADMIN_EMAIL=you@example.com ADMIN_PASSWORD=a-long-password stet run --watch

The page uses Stet's look, data table, dialogs, menus, toasts, combobox, file button, avatars and icons. A day's barbers and the team are plain lists and not data tables, since their rows are mostly buttons, in a fixed order. A day's two lists aren't in tabs, since a helper needs to see both at once. An import's preview isn't a diff view, since it compares a barber's fields and not lines of text. Its file is read in the page, so it needs no upload list. The list of barbers puts its toolbar together from the data table's parts, since the ready-made one can't label its search box.

## Putting it online
Stet's pages are experimental. Run `stet accept` whenever the saved types change.

For a hosting service, run `stet release --verify --target x86_64-linux-gnu` and then `stet deploy docker`, which adds a Dockerfile and out/backup. Ship everything in out/, and give it these settings. `stet doc DEPLOY BACKUPS` has the rest.
- HOST=0.0.0.0 serves other machines, and PORT is 8080 by default. HOSTS lists the names that people call it by, separated by commas, such as notes.example.com or a router's nas.lan or nas.fritz.box. The server refuses any other, apart from an address or a local name such as localhost.
- STET_BEHIND_PROXY=https says that a proxy in front of it handles TLS. With no proxy, as on a local network, set it to `none`. Passwords and cookies then travel unencrypted.
- DATA is the folder that it saves in, which has to be on a disk that lasts. After the first start, set DATA_THERE=1, so that it won't start empty if that disk is missing. Back it up with `out/backup --from FOLDER --to NEW_FOLDER`, and never with cp.
- ADMIN_EMAIL and ADMIN_PASSWORD add a coordinator. Use an address that's yours, since its mail can reset the password. If no coordinator can sign in, a new address adds another.
- SMTP is the mail relay's HOST:PORT, and SMTP_LOGIN is user:password@HOST if it needs a login. MAIL_FROM is the sender's address, and SITE_URL is where a mail's links lead.
