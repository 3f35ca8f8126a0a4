# Notes

## Open questions
None.

## Rules
Each subject begins with the rules that must always hold. Any others that a user would notice come after "Also".

### Who may do what
- Nobody sees anything without signing in, and nobody gets an account unless a coordinator invites them. Barbers have no accounts.
- No invitation to the team gives an account once its last sender has been disabled or made a helper, unless it's from before senders were recorded. Either change withdraws those that are unaccepted, and tells whoever made it whose went. Restoring the coordinator brings none back.
- Helpers see the days, the barbers and their records. They log invitations, replies and who turned up.
- Coordinators do all that. Only they take an invitation back, set the days, keep the list of barbers, preview or import a sheet, set up the shelter, and manage accounts.
- A helper sees a barber's phone number and email address, or can search by them, only while that barber has an invitation for today or a later day.

Also:
- Coordinators can demote or disable each other, but not themselves.
- People on the team may share a name.

### Rests
- A rest lasts the barber's number of days times 24 hours. It runs from when they were last asked, which is the latest of when each of their invitations was logged and the date in their earlier record. So does their turn.
- That date counts as 11:59 PM, in the shelter's current time zone.
- Nobody is invited or suggested during their rest, even by two helpers at once or for a different day.
- No reply or cancellation ends a rest. Nothing that a helper can do shortens one or removes an invitation, and no import ends one sooner.

Also:
- A change to a rest period applies at once.
- An earlier record of today gives even a barber with no rest period a rest until 11:59 PM. If the clocks show that time twice or skip it, the date's last minute counts.

### Asking
- Nobody is invited twice to the same day, while they're off the list, or to a day that has passed or is canceled.
- On the day itself, Ask first shows the hours, if any, and asks whether there's still time for the barber to come. Declining logs nothing and reveals no number.
- An invitation says truly which account logged it and when, and that never changes.

Also:
- A helper may ask anyone who isn't resting, suggested or not, even when the chairs look full.
- If a barber's row goes while a helper is being asked whether there's still time, the question goes too, with a notice, and nothing is logged.
- Only the helper who logged an invitation is offered its message. That's only while the day is open, the barber is on the list, it has never had a reply or a turnout, and the day hasn't been put back on since.
- A message can always be copied. It's only offered as a text if the barber has a phone number.

### Taking an invitation back
- An invitation is only removed when a coordinator takes it back. They may do that to anyone's, while its day has neither passed nor been canceled, and only if it has never had a reply or a turnout, even one that was cleared again.
- That leaves a true record on the barber's screen, which helpers see too: the haircut day, who logged it and when, and who took it back and when. The latest comes first, and only deleting the barber removes one.
- The record counts for nothing else. It gives no rest, turn, rate or sight of a number, and stops no invitation or deletion.

Also:
- The coordinator first confirms that the barber wasn't contacted, and is refused if the invitation has been replaced since they saw it. While it can be taken back, the helper who logged it is told to ask a coordinator.

### Replies and turnout
- Nobody's turnout is recorded before the day, or for a day that's canceled.

Also:
- A reply can be changed until the day has passed, but not while it's canceled. Turnout can be changed at any time from the day on.
- On the day itself, the day's barbers are above the suggestions on any screen that's too narrow to have them side by side.

### Counting and suggesting
- A confirmed barber counts as one, a refusal as none, and an unanswered invitation at that barber's past attendance rate, or half if they're new.
- That rate is a share of all the past days that the barber was asked to, including those that they refused, with their earlier record's counts added in. A day is left out if it was canceled, or if they didn't refuse and nobody has recorded whether they came. So one who has never turned up counts as none, and keeps their turn.
- The app suggests just enough further invitations to fill the chairs, beginning with those who have gone longest without being asked. It never suggests someone who can't be invited.

Also:
- A barber who comes without being asked counts as one for that day. That doesn't change their rate, or begin a rest.
- Those who have never been asked come first, in the order that they were added.
- If everyone who can be asked wouldn't fill the chairs, they're all suggested, and the app says what the estimate would come to. If they all count as none, it says that asking them wouldn't raise it.
- Such a day's screen also says how many resting barbers, not already on it, come free before its date begins at the shelter, and when the first does. If none does, it doesn't advise waiting for one.
- Wherever a screen says to ask more for today, it adds "if there's still time". A later day never names today as a sooner day that needs barbers.
- Estimates are shown to two decimal places, and are never rounded up to a whole number.

### Days, and putting a canceled one back on
- Putting a day back on makes each confirmed invitation unanswered, so on an open day no confirmation from before the cancellation counts. It's still the same invitation, with its rest and its turn, and refusals and turnouts stand.
- The day's screen then marks each of its barbers who is unanswered and has no turnout as needing to be told. Any helper is offered a message for them, in place of the invitation's, which says that the day is back on and asks whether they can still come.
- The mark and the message go once a reply or a turnout is next logged. They don't show while the barber is off the list or the day isn't open.
- If the day has passed, its replies stay and nobody is marked. If it wasn't canceled, nothing changes.

Also:
- There's at most one haircut day on a date, and it can't be added in the past or moved. It can be removed while nobody is on it, and canceled while nobody is recorded as having come.
- A coordinator who puts a day back on is first told how many confirmations will go, if any.
- Clearing a reply or a turnout afterward brings no mark back. Pressing No answer for a barber who is already unanswered logs nothing, and their mark stays.
- "Today" is the date in the shelter's time zone, which is UTC until a coordinator sets it. A time zone is refused while it would open a day that kept its confirmations because it had passed when it was put back on.

### Barbers and their earlier records
- A barber may have a date when they were last asked, and counts of days asked and came, for days that aren't in the app. Everyone on the team sees these on the barber's screen, as from before the app.
- The date can't be after today when it's entered. The counts come together, from 0 to 999, with came at most asked. Asked above 0 needs a date.

Also:
- A saved date that a change of time zone has put after today stays, and doesn't stop other edits on the barber's form.
- A date or a rest that comes from an earlier record is shown by the shelter's clock, and so is when a short day's first barber comes free. Such a time says "shelter time" if the reader's clock differs. Other times are by the reader's clock.
- A barber who is taken off the list keeps their record and their invitations. A barber can be deleted just if they have no invitations or walk-ins, whatever their earlier record.
- A barber can't be given a name that another has. Capitals, spacing, characters that can't be seen and the style of a letter, an apostrophe or a dash make no difference, but accents do, and a minus sign isn't a dash. If two such names are already saved, editing either barber is refused unless it changes the name.

### Importing
- An import saves exactly what its preview showed, or nothing. If it would now save anything else, a fresh preview is shown. Importing the same sheet straight afterward changes nothing.
- A preview saves nothing. It shows each row as new, unchanged or changed, with old and new values, and says where a longer rest or a later date is kept. It lists every row's problems at once, by line number, and any problem stops the whole import.
- A quoted cell that, as written, holds both a line break and the sheet's separator is a problem in a sheet with tabs, and a warning in one with commas. Either is given once, on the row's first line, names its last, and says that a stray quote may have joined rows. That goes for the headings too, and for a row with nothing else in it.
- A new name adds a barber, in row order, with the form's defaults for blank cells. A name that's repeated in the sheet is a problem on its later line.
- A name that a barber already has updates that barber. Their spelling stays, and so does being on or off the list. A blank cell changes nothing, the longer rest period and the later date are kept, and other cells replace what's saved, counts included.

Also:
- A sheet is pasted, or is a CSV file in UTF-8, and has up to 1,000 barbers. Cells are separated by tabs if the heading line has one, else by commas, and may be quoted. Empty rows, and spaces around cells, are ignored.
- The headings, in any order and capitals, are Name, Phone, Email, Rest days, Note, Last asked, Asked and Came. Only Name is required, and an unknown or repeated one is a problem. Dates are written as 2027-02-20, and the form's limits apply.
- A row's number is that of the line that it starts on, counting empty lines. A row may leave off its last cells, and an empty column needs no heading, but a value under no heading is a problem. So is a sheet with no barbers, or a name that two saved barbers share.
- A row's counts may rely on a date that's already saved. One count without the other is a problem, even if both are saved.
- A preview warns where a new barber has the phone digits or email address of another, saved or in the sheet, and names up to three. That stops nothing, even if it only becomes so after the preview.
- Any edit to the details of a barber who is in the sheet brings a fresh preview. Taking them off the list or putting them back doesn't.

### Searching the list of barbers
- A search goes through the whole list, and finds just those who match by name, status, date last asked, number or address. Each is listed once.
- The date last asked is the one that the row shows, wherever the reader is.
- Searching saves nothing, and begins nobody's rest.

Also:
- A search is for a number if it has at least four digits, and nothing else but spaces, dashes, minus signs and + . ( ). It matches a number whose digits have its digits together and in order. It also matches if it ends with all of a saved number's digits, less their leading zeros, so long as that leaves at least seven.
- A search that has an @ is for an address. It matches one that contains it, in any capitals, and spaces around it are ignored.
- Both kinds ignore characters that can't be seen, including control characters. A no-break space counts as a space, and the digits of any script count as digits. All the digits in a barber's Phone are one number, including any extension.
- While a helper's search is for a number or an address, the screen says whom that can find.
