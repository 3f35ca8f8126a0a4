# Reviews

## January 9, 2027, of cc5c235

### What I tried
- **The built server:** strangers and helpers on calls that aren't theirs, eight requests at once for each of 100 barbers, a repeated request, a kill in the middle of 1,000 invitations, two coordinators demoting each other at once, dates in the years 0 and 9999 in all 598 time zones, and some thirty odd sheets. With 3,000 barbers, 260 coming days and 7,800 invitations, the slowest query took 0.5 s.
- **The page, in the simulated browser or Chromium:** a tab left open overnight, double clicks, a slow network and none, an edit that an import overtakes, a demotion with the list open, other languages and time zones, and random steps. 300 searches by number agreed with a model written from the ticket.

No barber was invited during a rest that was saved, and no acknowledged invitation was lost. I found two bugs.

### Bugs
**1. Two ditto marks in a pasted sheet lose one barber, and give another his number and his rest.** On March 1, 2027, with a haircut day on March 13, paste this under Barbers > Import, with a tab for each →. Rosa's and Theo's notes are each a lone `"`, for "same as above".

    Name→Note→Phone→Rest days→Last asked
    Malik→Prefers a text→415 555 0101→30→2027-02-20
    Rosa→"→415 555 0102→90→2027-02-20
    Theo→"→415 555 0103→7→2027-02-10

- *The right answer* is three barbers, with Rosa resting until May 21, or else a problem on line 3. The screen says to paste rows from a spreadsheet, and it already takes a pasted `"Clips" Jones` as it stands, and refuses a quote that's left open. SPEC.md says that nobody is invited during their chosen rest.
- *What it did:* the preview said "2 new", with no problem or warning, and the import was accepted. Theo wasn't added. Rosa got his number, his 7 days and his date, so a helper could ask her at once, and was given Theo's number to text. Her own number went into her note, which every helper can read.
- The text can also be read as one quoted cell of two lines, which NOTES.md allows, and the preview does show Rosa's mixed-up row. But nothing points to it, and a preview can have 40 pages. A note of `"Text first`, with a note of `has 6"` two rows down, swallowed two barbers in the same way.

**2. East of the shelter, searching by the date last asked goes by the day after the one that's shown.** This one is small. Set the shelter's time zone to America/Chicago, import this, and open the list of barbers in a browser that's in America/New_York.

    Name,Last asked
    Malik,2027-02-14
    Rosa,2026-12-31

- *The right answer:* the rows say Feb 14, 2027 and Dec 31, 2026, so "Feb 14" finds Malik, "2026" finds Rosa, and "2027" finds Malik alone. NOTES.md says that the search goes by the date last asked, and that an earlier record's date is the shelter's.
- *What it did:* "Feb 14" and "2026" found nobody, "Feb 15" found Malik, and "2027" found both. With a browser in the shelter's own zone, such searches were right.

### For the owner to decide
These follow NOTES.md or a gap that README.md names. I tried each, and each could hurt someone. The worst come first.

1. **Importing the old sheet after a rename lists a barber twice.** Import Mike, with 90 days and no number, ask him, rename him Mike Jones, and import the same sheet. Mike is added again with no warning, and can be asked at once, even to the same day. Nor is there a warning if the two entries have 415 555 0109 and +1 415 555 0109, though the search would match those, or if the second is added on the form with the very same number.
2. **A barber who has been taken off the list still fills a chair.** Ask one who came 4 times of 4 to a day with one chair, cancel the day, take him off the list, and put the day back on. He counts as one, so nobody is suggested, though helpers aren't asked to tell him that it's back on.
3. **A refusal can't be logged while its day is canceled.** If a barber answers the cancellation with "I couldn't have come anyway", and the day is put back on, he counts at his rate and is marked to be asked again.
4. **A reply that's pressed by mistake makes a mistaken invitation permanent,** even once it's cleared. So one helper can ask everyone who is free, read their numbers, press Confirmed for each, and leave them all resting, with nothing that a coordinator can take back. They can do that under the name Coordinator.
5. **A rest from an earlier record can end with no warning.** Deleting a barber with 88 days still to rest only asks "Delete for good?", and adding him again makes him free. Changing the time zone from UTC to Pacific/Auckland freed another 12 hours early.
6. **Some real replies find nobody,** as the ticket's rules have it. Each of these pairs is one barber.

   | Saved | Searched for |
   |-|-|
   | +44 (0)7700 900123 | +44 7700 900123 |
   | 415 555 0102 x12 | +1 415 555 0102 |
   | 415 555 0103 / 628 555 0104 | +1 628 555 0104 |
   | (415) 555-0101 | +1 (415) 555‑0101, with the unseen direction marks and the no-break hyphen that some phones copy |
   | malik@fades.example | `Malik <malik@fades.example>` |

## January 9, 2027, a second review, of 30903e6
The code is the same as in the review above, so its findings still stand. I looked where it didn't.

### What I tried
- **Setting up and keeping it:** README.md's steps on a fresh clone, a release build, and data from three earlier commits, each killed and then upgraded. Also two servers on one folder, a missing folder, and a log that's cut short. I couldn't try `stet deploy docker` or a backup, since this machine lacks the tool for those.
- **Accounts:** inviting an address twice, old links after a password change or a disabling, a helper who is disabled with a dialog open, restarts with a disabled or a new ADMIN_EMAIL, and a mail relay that's down.
- **Sheets:** 3,000 random, properly quoted ones all came back cell for cell. Other encodings and separators were refused. A file with a million empty rows took 14 s to preview in Chromium.
- **The page, in Chromium:** phones down to 320 pixels wide, double taps, a held Enter, a list that moves just before a press, Back and a reload with a form open, two-digit years, half-typed choices, hidden columns, and a day with 2,000 barbers on the list.

I found one small bug, and none in the rests, the estimates or the saved data.

### Bugs
**1. Following README.md on a fresh clone, a helper's invitation link opens a blank page.** This only affects trying the app on your own machine. With nothing built yet, run README.md's command:

    ADMIN_EMAIL=you@example.com ADMIN_PASSWORD=a-long-password stet run --watch

Sign in at http://127.0.0.1:8081, invite ann@example.com under Team, and open the link that's printed in the terminal.

- *The right answer* is the form "Choose a password". README.md gives these as the steps for adding helpers, who have no other way to get an account.
- *What it did:* the link was `http://127.0.0.1:8080/reset#…`, and Chromium showed only the striped bar, with no form or message, even after 10 seconds. That happened on both of two fresh clones.
- The same link with 8081 showed the form. The link also worked under plain `stet run`, and under `--watch` once plain `stet run` had been used in that folder.

### For the owner to decide
None of these breaks a rule in NOTES.md. I tried each, and each could hurt someone. The worst come first.

1. **A coordinator who is disabled can get back in by an invitation that they sent earlier.** Dee invites a second address of hers as a coordinator, and is then disabled. The link still works, and gives her a coordinator's account. Team lists the invitation, but doesn't say who sent it.
2. **After the haircuts are over, helpers are told to ask more barbers to them.** Take a day with two chairs, from 10 AM to 2 PM, where one barber came and one didn't. At 8 PM the first screen says "Ask 2 more", and the next day's screen says that today "is sooner, and still needs barbers". Ask is accepted, offers a message for 10 AM that day, and begins the barber's rest.
3. **Changing a day's hours keeps its confirmations.** Malik confirms for 10 AM to 2 PM, and the hours become 6 PM to 9 PM. The screen still says "Every chair is taken", with no mark or message for telling him, as there is when a day is put back on.
4. **An import takes a new volunteer for a former one with the same name.** Take Malik off the list, and import another Malik with another number. The preview shows the number changing, but not that he's off the list. The old number is replaced, and the new Malik stays off the list, so he's never suggested.
5. **Each helper is asked to tell the same barber that a day is back on.** Ann copies the message, and presses No answer. Bo is then told "Please tell them", and is offered the same message. Nothing can be logged to stop that until the barber replies.
6. **Any helper can change an old turnout, and the screens don't say who did.** Twenty days later, one press of Didn't come took a barber from 100% to 0%, with no question. At 0% he counts as none in every estimate until he confirms.
7. **A barber is said to come free "in time" at 11:59 PM on the haircut day.** Import one who was last asked on 2027-02-13, with 28 days of rest. March 13's screen says to wait for a rest to end, and that "1 resting barber comes free in time, on Mar 13, 2027, 11:59 PM".
