# Notes

## Open questions
None.

## Rules that always hold

### Who may do what
- Nobody sees anything without signing in, and nobody gets an account unless a coordinator invites them. Barbers have no accounts.
- No invitation to the team gives an account once its last sender has been disabled or made a helper, unless it's from before senders were recorded. Either change withdraws every unaccepted invitation that they were the last to send, and tells whoever made it whose went. Restoring the coordinator brings none back, and accounts that are in use stay.
- **Helpers** see the days, the barbers and their records. They log invitations, replies and who turned up.
- **Coordinators** do all that. Only they take an invitation back, set the dates and the chairs, keep the list of barbers with their rest periods and earlier records, preview or import a sheet, set the shelter's name and time zone, and manage accounts.
- A helper sees a barber's phone number and email address only while that barber has an invitation for today or a later day. Their search goes only by the numbers and addresses that they may see.

### Asking
- A rest begins when an invitation is logged, whatever the reply, and lasts the barber's number of days times 24 hours.
- Nobody is invited during their rest period, even by two helpers at once or for a different day.
- Nobody is invited or suggested during a rest that runs from their earlier record.
- A refusal or a canceled day doesn't end a rest period.
- On the day itself, Ask first shows the hours, if any, and asks whether there's still time for the barber to come. Declining logs nothing, begins no rest and reveals no number. Other days have no such question.
- Nobody is invited twice to the same day.
- Nobody is invited while they're off the list, or to a day that has passed or is canceled.
- An invitation says truly which account logged it and when, and that never changes.
- Nothing that a helper can do removes an invitation or shortens a rest.
- An invitation is only removed when a coordinator takes it back. They may do that to anyone's, while its day has neither passed nor been canceled, and only if it has never had a reply or a turnout, even one that was cleared again.
- No invitation is removed without a true record of it on the barber's screen, which helpers see too: the haircut day, who logged it and when, and who took it back and when. The latest comes first, and only deleting the barber removes one.
- A take-back counts for nothing else. The rest and the turn go by the invitations that remain, and any earlier record. It doesn't change a rate, show a helper a number, or stop the barber from being asked to that day again, the day's removal or the barber's deletion.
- Nobody's turnout is recorded before the day, or for a day that's canceled.

### An earlier record
- A barber may have a date when they were last asked, and counts of days asked and came, for days that aren't in the app. Everyone on the team sees these on the barber's screen, as from before the app.
- The date can't be after today when it's entered. It counts as a request at 11:59 PM on that date, in the shelter's current time zone. The rest, the turn and "last asked" go by the latest of that and their invitations.
- The counts come together, from 0 to 999, with came at most asked. Asked above 0 needs a date. They're added to the app's own counts wherever a record or a rate is used.
- An earlier record removes no invitation, shows a helper no number, and doesn't stop a deletion.

### Importing
- An import saves exactly what its preview showed, or nothing, and importing the same sheet straight afterward changes nothing.
- No import ends anyone's rest sooner.
- A preview saves nothing. It shows each row as new, unchanged or changed, with old and new values, and says where a longer rest or a later date is kept. It lists every row's problems at once, by line number, and any problem stops the whole import.
- A quoted cell that, as written, holds both a line break and the sheet's separator is a problem in a sheet with tabs, and a warning in one with commas. Either is given once, on the row's first line, names its last, and says that a stray quote may have joined rows. That goes for the headings too, and for a row with nothing else in it.
- If confirming would now save anything other than what the preview showed, nothing is saved, and a fresh preview is shown.
- A new name adds a barber, in row order, with the form's defaults for blank cells. A name that's repeated in the sheet is a problem on its later line.
- A name that a barber already has updates that barber. Their spelling stays, and so does being on or off the list. A blank cell changes nothing, the longer rest period and the later date are kept, and other cells replace what's saved, counts included.

### Searching the list of barbers
- A search by number or address never finds a barber whose saved one doesn't match, unless the search by name, status and date last asked finds them.
- Every search finds whoever that one finds. Those who match by number or address are added, each barber is listed once, and the whole list is searched.
- A search by the date last asked goes by the date that the row shows, wherever the reader is.
- Searching saves nothing, and begins nobody's rest.

### Putting a canceled day back on
- Each confirmed invitation becomes unanswered, so on an open day no confirmation from before the cancellation counts. Refusals and turnouts stand.
- Each is still the same invitation, with its time and who logged it. Nobody's rest or turn changes.
- The day's screen marks each of its barbers who is on the list, unanswered and without a turnout as needing to be told. Any helper is offered a message for them, in place of the invitation's, which says that the day is back on and asks whether they can still come.
- The mark and the message go once a reply or a turnout is next logged. They don't show while the barber is off the list or the day isn't open.
- If the day has passed, its replies stay and nobody is marked. If it wasn't canceled, nothing changes.

### Counting
- A confirmed barber counts as one, a refusal as none, and an unanswered invitation at that barber's past attendance rate, or half if they're new.
- That rate is a share of all the past days that the barber was asked to, including those that they refused. A day is left out if it was canceled, or if they didn't refuse and nobody has recorded whether they came.
- A barber who has never turned up keeps their turn, and counts as none.
- The app suggests just enough further invitations to fill the chairs, beginning with those who have gone longest without being asked.
- It never suggests someone who can't be invited.

## Other rules that a user would notice
- There's at most one haircut day on a date, and it can't be added in the past. A day isn't moved, since the replies were for its date. It can be removed while nobody is on it, and canceled while nobody is recorded as having come.
- A coordinator who puts a day back on is first told how many confirmations will go, if any.
- Only putting a day back on marks a barber, so clearing a reply or a turnout afterward doesn't. Pressing No answer for one who is already unanswered logs nothing, and their mark stays.
- "Today" is the date in the shelter's time zone, which is UTC until a coordinator sets it. A time zone is refused while it would open a day that kept its confirmations because it had passed when it was put back on.
- A change to a rest period applies at once, counted from when the barber was last asked.
- Those who have never been asked come first, in the order that they were added.
- If everyone who can be asked wouldn't fill the chairs, they're all suggested, and the app says what the estimate would come to. If they all count as none, it says that asking them wouldn't raise it.
- Such a day's screen also says how many resting barbers, not already on it, come free in time, and when the first does. A rest ends in time only if that's before the day's date begins at the shelter. If none does, the screen adds nothing, and doesn't advise waiting for one.
- Wherever a screen says to ask more for today, it adds "if there's still time". A later day never names today as a sooner day that needs barbers.
- Before taking an invitation back, a coordinator confirms that the barber wasn't contacted. That's refused if the invitation has been replaced by another since they saw it. While it can be taken back, the helper who logged it is told to ask a coordinator.
- If a barber's row goes while a helper is being asked whether there's still time, the question goes too, with a notice, and nothing is logged.
- A helper may ask anyone who isn't resting, suggested or not, even when the chairs look full.
- A reply can be changed until the day has passed, and turnout at any time from the day on. Neither can while the day is canceled. A day goes into the barbers' rates once it has passed.
- Once a barber's turnout is recorded, it takes the place of their reply in that day's count.
- A barber who comes without being asked counts as one for that day. That doesn't change their rate, or begin a rest period.
- A barber who is taken off the list keeps their record, and any invitations that they have. Only one with no invitations or walk-ins can be deleted.
- A barber can't be given a name that another has, so that a helper can tell whom they're asking. Capitals, spacing, characters that can't be seen and the style of a letter, an apostrophe or a dash make no difference, but accents do. If two such names are already saved, editing either barber is refused unless it changes the name.
- The app sends nothing to barbers. Helpers phone or write to them themselves. Only the helper who logged an invitation is offered its message, and only while the day is open, the barber is on the list, no reply or turnout has ever been recorded for it, and the day hasn't been put back on since.
- A message can always be copied. It's only offered as a text if the barber has a phone number.
- On the day itself, the day's barbers are above the suggestions on any screen that's too narrow to have them side by side.
- People on the team may share a name, and anyone can change their own. Invitations and take-backs show the current one.
- Estimates are shown to two decimal places, and are never rounded up to a whole number.
- An earlier record of today runs from 11:59 PM tonight, so even a barber with no rest period rests until then. If the clocks show 11:59 PM twice or skip it, the last minute of that date counts.
- A saved date that a change of time zone has put after today stays, and doesn't stop other edits on the barber's form.
- A date or a rest that comes from an earlier record is shown by the shelter's clock, and so is when a short day's first barber comes free. Such a time says "shelter time" if the reader's clock differs. Other times are by the reader's clock.
- A sheet is pasted, or is a CSV file in UTF-8, and has up to 1,000 barbers. Cells are separated by tabs if the heading line has one, else by commas, and may be quoted. Empty rows, and spaces around cells, are ignored.
- The headings, in any order and capitals, are Name, Phone, Email, Rest days, Note, Last asked, Asked and Came. Only Name is required, and an unknown or repeated one is a problem. Dates are written as 2027-02-20, and the form's limits apply.
- A row's number is that of the line that it starts on, counting empty lines. A row may leave off its last cells, and an empty column needs no heading, but a value under no heading is a problem. So is a sheet with no barbers, or a name that two saved barbers share.
- A row's counts may rely on a date that's already saved. One count without the other is a problem, even if both are saved.
- A preview warns where a new barber has the phone digits or email address of another, saved or in the sheet, and names up to three. That stops nothing, even if it only becomes so after the preview.
- A preview shows all of each barber's details, so any edit to one who is in the sheet brings a fresh preview. Taking them off the list or putting them back doesn't.
- A search on the list of barbers is for a number if it has at least four digits, and nothing else but spaces and + - . ( ). It matches a number whose digits have its digits together and in order. It also matches if it ends with all of a saved number's digits, less their leading zeros, so long as that leaves at least seven.
- A search that has an @ is for an address. It matches one that contains it, in any capitals, and spaces around it are ignored.
- A search for a number or an address ignores characters that can't be seen. In a number, any dash or minus sign counts as a hyphen.
- A no-break space counts as a space in a search, and the digits of any script count as digits. All the digits in a barber's Phone are one number, including any extension.
- While a helper's search is for a number or an address, the screen says whom that can find.
