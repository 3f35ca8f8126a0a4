# How Many Barbers to Ask

A shelter's list of volunteer barbers. For each haircut day it estimates how many will come, from their replies and their records, and suggests just enough more to ask. It lets nobody be asked during the rest period that they chose.

A **coordinator** sets the days and keeps the list, which they can import from a spreadsheet, with each barber's record from before the app. **Helpers** press Ask, which logs the invitation and brings up the barber's number and a message to send. They then log the reply, and on the day, who turned up. If a reply has no name, the list of barbers can be searched by the number or the address that it came from. A coordinator can take back an invitation that was logged by mistake. If a canceled day is put back on, its screen shows whom to tell. [NOTES.md](NOTES.md) has the rules.

## Starting it

    ADMIN_EMAIL=you@example.com ADMIN_PASSWORD=a-long-password stet run --watch

Open http://127.0.0.1:8081 and sign in with those, as the first coordinator. Invite helpers under Team. With no mail settings, each invitation's link is printed in the terminal. Coordinators can demote or disable each other, which withdraws the unaccepted invitations to the team that they were the last to send.

`stet test --scripts` runs the tests, and `stet prove` the proofs. `stet test src/turnouts.tests --browser` also measures a day's layout in Chromium. The tests and `--watch` need Node 22.15 or later, and test/full_size.py needs Python.

## What's proved
A barber's *earlier record* is from before the app: when they were last asked, and how many days they were asked to and came to. *Turnout* is whether they came, and a *walk-in* came without being asked. A day is *open* if it hasn't passed and isn't canceled.

### Of every change that the server can make
These are in src/rules.stet, and are also checked as each change is saved.
- Nobody is invited until their saved rest period has passed since each of their other invitations, whichever day those were for, and since the date in their earlier record.
- An earlier record isn't given a date after today.
- An invitation says which account logged it and when. Only a coordinator can remove it, while its day is open, and only if it has never had a reply or a turnout.
- Nothing that a helper does removes an invitation or shortens a rest.
- Removing an invitation, which is called taking it back, saves a true record of it, with who did that and when. The record is never edited, and stays until its barber is deleted.
- Nobody is invited while off the list, or to a day that has passed or is canceled. Turnout is only recorded for a day that has begun and isn't canceled.
- When a canceled day is opened again, no confirmation is left on it. A day that had passed when it was put back on may keep its confirmations, and no change of time zone then opens it.
- A barber who has a reply or a turnout isn't marked as needing to be told that the day is back on.
- A reply doesn't change once its day has passed, or while it's canceled. A day isn't added in the past, or canceled while someone is recorded as having come.
- Only a coordinator changes the barbers, the days, the shelter's settings or someone else's name. A barber or a day that has an invitation or a walk-in isn't deleted.
- When a sender is saved for an invitation to the team, it's the coordinator who is making that change. That every such invitation is saved with one is only tested.
- A barber isn't given a name that another has. Which spellings count as the same name is only tested.

### Of what a coordinator does
- Adding or editing a barber saves the name, the rest period, the note, the number, the address and the earlier record that were sent. Taking them off the list or putting them back keeps their name, rest period, note and earlier record (src/barbers.stet).
- None of those changes another barber's name, rest period, note or earlier record. It isn't proved that other barbers' numbers and addresses are kept, or that a barber keeps their own on leaving the list or coming back.
- Adding or editing a day saves the chairs and the hours that were sent. Canceling it or putting it back on keeps those, and none of these changes another day's (src/days.stet).
- Canceling a day or putting it back on changes nobody's rest, turn or turnout. The only replies that change are the confirmations for a canceled day that hasn't passed, which become unanswered when it's put back on. Just that day's barbers are then saved as needing to be told, if they're unanswered and have no turnout.
- A coordinator can take an invitation back exactly when its day is open, it has never had a reply or a turnout, and it hasn't been replaced since they saw it. That changes no other invitation (src/invitations.stet).

### Of an import
These are in src/imports.stet, and src/import_terms.stet defines their words.
- A preview's old values are the saved ones, and nobody has the name of a barber whom it calls new.
- An import that's accepted saves just the new values in its preview, and is only accepted if the old values there are still the saved ones. Nobody is taken off the list or put back on it, and nothing else changes. That a refused import saves nothing is the store's job.
- An import shortens no saved rest period, and neither clears the date in an earlier record nor makes it sooner. It leaves the invitations and the time zone as they are.
- If the same sheet is imported again before anything else changes, no barber's details change.

That the preview's new values are the sheet's is only tested, even for a rest period or a date last asked, so read the preview before you confirm it. Splitting the sheet into rows and cells, finding its problems and warnings, and accepting a sheet that has no problems are also only tested.

### Of what a helper is sent
These run from the saved rows to the queries' results (src/plans.stet, src/barbers.stet and src/profiles.stet), and to what Ask accepts (src/invitations.stet). src/brief.stet defines their words.
- Ask accepts a barber exactly when they're on the list, have rested since their invitations and their earlier record, and aren't on the day yet, and the day is still open. A day's *line*, from which the suggestions are taken, has exactly those barbers, once each, with the longest wait first.
- A day's estimate counts a confirmed barber as one, a refusal as none, and an unanswered invitation at the barber's rate. Once their turnout is recorded, that counts instead, and a walk-in counts as one.
- That rate is the past days that they came to, divided by those that they were asked to, with their earlier record's counts added in. It's half if there are none, and is rounded up to a billionth. A day is left out if they weren't asked, if it was canceled, or if they didn't refuse and nobody recorded their turnout.
- A barber's record, their rate, when they were last asked and whether they can be asked all agree with their saved invitations and earlier record. That holds in a day's line, in the list of barbers and on their own screen.
- A barber's screen is sent their earlier record and every record of their take-backs, as those were saved. The take-backs' order is only tested.
- The number suggested is the fewest from the front of the line that would fill the chairs, or all of them if that's still too few. The first screen's estimate and suggestions for a day are those of the day's own screen.
- A sooner day that a screen names is after today. If a day says when its first resting barber comes free in time, that's before the day's date at the shelter.

### Of phone numbers and email addresses
Unless a barber has an invitation for today or later, a helper learns nothing of their saved number and address from a day's screen, a barber's screen or the list's search, even from an error message (src/privacy.stet). The compiler checks that nothing else reads them, apart from a coordinator's edit, preview or import (src/main.stet). A barber's note isn't hidden, whatever is in it.

### Of a search by number or address
- Each number and address that the page is sent to search by is that barber's saved one, and is one that the user may see (src/phone_book.stet).
- A search's digits match a number's in just two ways: the number has them together and in order, or the search ends with the whole number, less its leading zeros, and that leaves at least seven digits. Either way, the number has the search's last seven digits, or all of them if there are fewer (site/src/contact_search.stet).

That a search lists the right barbers is only tested. That takes in telling a number from a name, ignoring unseen characters and the style of a dash, picking out the digits and using the comparison's answer, comparing addresses, sending the page every number that the user may see, and adding the matches to those by name, status or the date that a row shows. That a search changes nothing is only tested too.

### Where the proofs stop
- **Today's date.** The proofs take the server's clock as it is, and the claims and the code get the date at the shelter from the same function, `State.date_at`. That's only tested. So is `State.last_minute_of`, which gives both of them 11:59 PM on a date, and that a later date never gives a sooner time.
- **A helper can see the number of any barber who can be asked.** They have to press Ask, which logs an invitation in their name. Nothing stops them from keeping a number, or a coordinator from putting one in a barber's note.
- **A new export in src/plans.stet, src/profiles.stet or src/phone_book.stet could call that file's query itself,** with another time than the server's, and get a hidden number. The compiler only refuses that in other files.
- **Taking back is on trust.** A coordinator says that the barber wasn't contacted, and the app can't check that. Nor can the app know about any request that nobody logs, or tell whether an earlier record counts a day that's in the app too.
- **A confirmation is as old as its logging.** If a helper logs one after a day is back on, the app can't tell that the barber gave it before. Nor does it know which days an earlier release put back on.
- **A coordinator can end a rest sooner,** by editing the rest period or the earlier record. A rest that runs from an earlier record also moves with the shelter's time zone, and is lost if the barber is deleted.
- **A rest belongs to an entry on the list.** Someone who is listed as both Mike and Michael has two, which can happen if an old sheet is imported after a rename. An import only warns of that if they have the same address, or exactly the same digits in their number. The form never warns.
- **A stray quote can still spoil an import.** Two of them, such as ditto marks, make one cell of all that's between. In a sheet with commas, rows that are joined that way only bring a warning, so they can be imported. It goes unnoticed if both quotes are on one line, or if no separator lies between them, as in a sheet of names alone.
- **An invitation to the team from an earlier release has no recorded sender,** so it stays when its sender is disabled or made a helper. Its link works for up to a week from when it was sent. After upgrading, delete those under Team, or send them again.
- **The app doesn't know when the haircuts end.** The hours are free text, so a day stays open until midnight at the shelter, with its figures and its suggestions. On the day itself, the page asks whether there's still time, and takes the helper's word. The server doesn't check that they were asked.
- **A helper's name is what they say it is.** The screens show an account's current name, which its owner can change to anyone's.
- **A suggestion is true when it's sent.** If another helper asks that barber first, Ask refuses.
- **The libraries.** The proofs take Stet's word for its store, and for who is signed in. They say nothing of a call that panics, and the rules on changes don't cover rows that an earlier release saved.

## What's only checked at run time
- Names, chairs, rest periods and earlier counts are within their limits, which is checked as each request is read.
- An earlier record has both counts or neither, with came at most asked, and a date if asked is above 0. That's checked as each one is made.
- No unaccepted invitation to the team has a recorded sender who is disabled or a helper. That's checked as each change is saved.
- An imported barber's new id isn't one that's in use.

## What's only tested
- The rest of what the queries send: the order of ties, which days and guests are listed, the counts on a past day, which sooner day is named, who comes free in time for a short day, the times by the shelter's clock, and that a helper who may see a number is sent it. src/plans.tests plays random histories in three time zones, and compares these, and all the figures above, with a plain version of the app (src/model.tests).
- That a reply or a turnout which should be allowed is accepted and saved, who is offered an invitation's message, and who is shown as needing to be told that a day is back on, on the same histories.
- That a coordinator's other changes are accepted when they should be, and that editing a barber from an old screen doesn't undo someone else's edit.
- All that the screens draw from those results, including the rounding and the time that a rest ends. The page tests compare figures and lists with answers that were worked out by hand.
- That Ask first asks whether there's still time on the day itself, and that declining begins no rest and reveals no number.
- That people who act at once get the answers that they would by taking turns (src/races.tests and src/imports.tests), that an invitation is saved once through lost replies, crashes and a restart, and that an import is through a lost reply.
- Which invitations to the team go when a coordinator is disabled or made a helper, that their links stop working, and what whoever did it is told. src/people.tests plays random histories of the team, and races an invitation and an acceptance against the sender's removal.
- Signing in, what strangers and those who have left are refused, that no mutation gives away or copies a hidden number or address, and that no route gives away a helper's email address.
- The built server with 300 barbers, 100 coming days and 3,000 invitations, a day that's put back on with 300 confirmations, 200 take-backs for one barber, each sent four times at once, and imports of 1,000 barbers with every cell at its limit. It also previews 1,000 rows that may each be joined.

## Where things are
src/ is the server. Start at state.stet, rules.stet, brief.stet and access.stet. site/src/ is the page, which starts at app.stet.

The page uses Stet's look, data table, dialogs, menus, toasts, combobox, file button, avatars and icons. A day's barbers and the team are plain lists and not data tables, since their rows are mostly buttons, in a fixed order. A day's two lists aren't in tabs, since a helper needs to see both at once. An import's preview isn't a diff view, since it compares a barber's fields and not lines of text. Its file is read in the page, so it needs no upload list. The list of barbers puts its toolbar together from the data table's parts, since the ready-made one can't label its search box.

## Putting it online
Stet's pages are experimental. Run `stet accept` whenever the saved types change.

For a hosting service, run `stet release --verify --target x86_64-linux-gnu` and then `stet deploy docker`, which adds a Dockerfile and out/backup. Ship everything in out/, and give it these settings. `stet doc DEPLOY BACKUPS` has the rest.
- HOST=0.0.0.0 serves other machines, and PORT is 8080 by default. HOSTS lists the names that people call it by, separated by commas, such as notes.example.com or a router's nas.lan or nas.fritz.box. The server refuses any other, apart from an address or a local name such as localhost.
- STET_BEHIND_PROXY=https says that a proxy in front of it handles TLS. With no proxy, as on a local network, set it to `none`. Passwords and cookies then travel unencrypted.
- DATA is the folder that it saves in, which has to be on a disk that lasts. After the first start, set DATA_THERE=1, so that it won't start empty if that disk is missing. Back it up with `out/backup --from FOLDER --to NEW_FOLDER`, and never with cp.
- ADMIN_EMAIL and ADMIN_PASSWORD add a coordinator. Use an address that's yours, since its mail can reset the password. If no coordinator can sign in, a new address adds another.
- SMTP is the mail relay's HOST:PORT, and SMTP_LOGIN is user:password@HOST if it needs a login. MAIL_FROM is the sender's address, and SITE_URL is where a mail's links lead.
