# Reviews

Of the bugs below, these are still open: 5 and 6 of the first review, and 4 to 7 of the second. The first review's 2, 3 and 4 are mended, as are its cut-off Day heading and the second review's 1 and 3. The owner has settled the first review's 1, its question about midnight and the second review's 2 as the program works, and NOTES.md has those rules.

## 7 January 2027, at d5c11d4

I read the code and its claims, and typed into the built program on a terminal.
- 40 drawn calendars, with repeats, moves and deletions in six zones, were checked against Python's dateutil, with and without `--round`. All 902 totals of periods and places agreed.
- 2,000 random keys, with resizing and dates in the years 0 and 9999, caused no crash.
- By hand: cancellation notices, several exports in either order, the same file twice, names in other scripts, odd values of `--round` and `TZ`, narrow screens, and a series with 7,300 changes in 50 exports (1.7 s).

Below, the user is in Europe/Berlin, and times with no Z have `TZID=Europe/Berlin`. "Weekly Budget" is `UID:s`, `SUMMARY:Budget`, `LOCATION:Room 4`, `DTSTART` 20261102T090000, `DTEND` 20261102T100000 and `RRULE:FREQ=WEEKLY;COUNT=4`. Totals are those of `2026-11`.

### Bugs, worst first
None of them adds a problem to the list.

1. **An edit of all later dates brings back a canceled date, and its hours count.**
   - Input: weekly Budget, and two changes to it. One has `SEQUENCE:1`, `RECURRENCE-ID` 20261109T090000 and `STATUS:CANCELLED`. The other has `SEQUENCE:2`, `RECURRENCE-ID;RANGE=THISANDFUTURE` 20261109T090000, `LOCATION:Room 9` and no start.
   - Right: 3 dates, 3 h (+1 canceled). The ticket says "An edit of all later dates that gives no start doesn't replace a cancellation", and NOTES.md that it "replaces no cancellation". (NOTES.md also says "A range replaces an older change to its first date". If the owner meant only cancellations of all later dates, it's the note that's wrong.)
   - Seen: 9 November is held in Room 9, and the series has 4 dates, 4 h.

2. **An Outlook all-day event that's written in UTC adds 24 hours.**
   - Input: `DTSTART:20261101T230000Z`, `DTEND:20261102T230000Z` and `X-MICROSOFT-CDO-ALLDAYEVENT:TRUE`.
   - Right: all day on 2 November, and 0 h, since all-day events add no hours. The same moments and mark give that when they're written as midnights in Berlin.
   - Seen: "00:00–00:00", and 1 date, 24 h.

3. **A cancellation notice that isn't older is ignored if its file is named first.**
   - Input: export.ics has `UID:a`, `SEQUENCE:1`, `DTSTAMP:20261001T000000Z`, `SUMMARY:Budget`, `DTSTART` 20261102T090000 and `DURATION:PT1H`. cancel.ics has `METHOD:CANCEL`, and the same event with `STATUS:CANCELLED`. Run it on `cancel.ics export.ics`, which is the order of `*.ics`.
   - Right: 0 dates, 0 h (+1 canceled), since a notice "cancels its series unless it's older" (NOTES.md). The other order gives that, and so does this order if the notice has only its UID, SEQUENCE and DTSTAMP.
   - Seen: it's held, with 1 date, 1 h. It's the same if the export has no DTSTAMP, and for weekly Budget with a notice that repeats the rule (4 dates, 4 h).

4. **Of two dates on one day whose series is missing, one is lost.**
   - Input: one file with two events of `UID:a`, each with `DURATION:PT1H` and `DTSTAMP:20261001T000000Z`. Morning has `RECURRENCE-ID` and `DTSTART` 20261102T090000, and `LAST-MODIFIED:20260901T000000Z`. Afternoon has 20261102T150000 for both, and `LAST-MODIFIED:20260902T000000Z`. A guest who's invited to just those two dates has such a calendar.
   - Right: 2 dates, 2 h, or at least a reported problem, as there is when the two are just as new. They name different dates, and nothing may be silently dropped (rules 5 and 6).
   - Seen: only Afternoon, and 1 date, 1 h.

5. **A cancellation notice that gives a start wipes out the meeting's title, place and length.**
   - Input: an export with `UID:a`, `SEQUENCE:0`, `SUMMARY:Budget`, `LOCATION:Room 4` and 2 November 09:00–10:00. Then a `METHOD:CANCEL` file with `UID:a`, `SEQUENCE:1`, `STATUS:CANCELLED` and the same `DTSTART`, but no title, place or end.
   - Right: "09:00–10:00  Budget · Room 4 · canceled", found by `budget`. Canceled dates stay in the list, and a notice with no start does keep the title and the length.
   - Seen: "09:00  (no title) · canceled", and `budget` gives "Nothing matches." Weekly Budget loses them too, if the notice gives its start and rule.

6. **The Dates screen cuts off a title or a place that's longer than a row.**
   - Input: at 80 columns, two dates in "Head office, North building, third floor, east wing, large conference room 14" and "… room 15".
   - Right: both whole, since "What doesn't fit on a row goes on below it" (NOTES.md).
   - Seen: both end in "large conference ro…".

### For the owner to decide
These follow README.md or NOTES.md, or neither rules them out. Each was tried, and the first eight can change a bill with no warning.
- **A date that went to another room isn't charged.** If Room 4's export deletes 9 November (EXDATE), and Room 9's has that date as a newer change, loading both shows it as canceled: 3 h, and not 4.
- **Two meetings with one UID in different files are one.** With Budget and Training both as `UID:1`, Budget is gone.
- **Old and new exports together give neither's answer.** A date that the old one cancels by STATUS stays canceled, but one that it deletes by EXDATE is held again. A meeting that's only in the old one still counts.
- **A changed date with no place is charged to the series' room,** even if the place was left out because it has none.
- **`"room 4"` also finds Room 4.1 and Room 4-2,** so README.md's recipe adds in their hours. The groups by place keep them apart.
- **Groups join and split names.** Sal A, Sal Å and Sal Ä are one room, and "Room 1" with two spaces is a second one. Two guests named Ann Lee are one, her dates with only an address go under another, and a guest who declined still counts.
- **A misspelled EXDATE leaves its date held.**
- **With `--round 30`, 23:50–00:10 gives its second day "1 event, 0 h".** That's the open question in NOTES.md.
- A series with no end that's canceled from February on still says "with no end" and "To come no end", so its remaining hours aren't shown.
- Without `--round`, a Day screen of 56 columns can cut off both its date and its total: "Wednesday 30 September…   2 events, 10 h 25 min (+1 c…".
- A very large COUNT slows the start: 200 weekly series with `COUNT=999999` take 27 s, and 1,000 yearly ones with `COUNT=999` take 7 s.

## 7 January 2027, second review, at 42bb148

I read the code, and typed into the built program on a terminal, looking where the review above didn't. Its findings aren't repeated here. These went well:
- 587 drawn rules, with BYSETPOS, WKST, counted weekdays and days from the month's end, in zones that the file defines or names, and in years up to 2099. All 8,666 dates agreed with Python's dateutil.
- 120 damaged copies of the example, with extreme dates and numbers, caused no crash.
- 10,000 files, 7,300 ranges in one series, 20,000 events on one day and a 50 MB attachment each loaded within a second.
- Links, pipes, a file replaced while it's open, odd line ends, control characters in titles, keys typed in a burst, the day the clocks go back, and a meeting that starts while it's on the screen.

Zones, "weekly Budget" and totals are as above.

### Bugs, worst first
None of them adds a problem to the list.

1. **An older cancellation notice cancels a newer invitation to one date.**
   - Input: a `METHOD:CANCEL` file has `UID:a`, `SEQUENCE:1`, `DTSTAMP:20261001T000000Z`, `STATUS:CANCELLED`, `DTSTART` 20261102T090000 and `DURATION:PT1H`. A `METHOD:REQUEST` file has `UID:a`, `SEQUENCE:2`, `DTSTAMP:20261005T000000Z`, `DURATION:PT1H`, and 20261109T090000 as both `RECURRENCE-ID` and `DTSTART`. A guest who's taken off a series, and then invited to one date, has these two.
   - Right: 9 November is held, with 1 date, 1 h. A notice "cancels its series unless it's older" (NOTES.md), and one with no start does give that.
   - Seen: 9 November is canceled, with 0 dates, 0 h (+2 canceled). It's canceled in either order of the files, and also if the notice gives the rule.
   - If the notice is the newer (`SEQUENCE:3`, `DTSTAMP:20261009T000000Z`), 9 November should be listed as canceled, but it's gone, and only 2 November is listed.

2. **A cancellation of all later dates from an old export cancels the dates of a replanned series.**
   - Input: old.ics has weekly Budget, and a change with `RECURRENCE-ID;RANGE=THISANDFUTURE` 20261116T090000 and `STATUS:CANCELLED`, both with `DTSTAMP:20261001T000000Z`. new.ics has only Budget, now on four Tuesdays from 3 November, with `DTSTAMP:20261020T000000Z`. Nothing has a SEQUENCE.
   - Right: 4 dates, 4 h. Monday 16 November is gone, and "A change from an earlier export is dropped if the series no longer has its date" (NOTES.md). A move of all later dates from that Monday leaves the Tuesdays alone. (NOTES.md also says that a cancellation that a later export lacks still applies. If that's meant to win even when its date is gone, the first note needs the exception.)
   - Seen: 17 and 24 November are canceled, with 2 dates, 2 h (+2 canceled).

3. **← and → skip every other date of a yearly meeting that's on a weekday.**
   - Input: `DTSTART` 20251127T090000, `DURATION:PT1H` and `RRULE:FREQ=YEARLY;BYMONTH=11;BYDAY=4TH`. Open the series, and press Home, →, →.
   - Right: 26 November 2026, and then 25 November 2027. The keys "jump a year" (README.md), and browsing never misses a date (rule 4).
   - Seen: 25 November 2027, and then 22 November 2029. ← from there goes back to 2027. With `FREQ=MONTHLY;BYDAY=1MO`, → goes from January 2026 to February 2027. ↑ and ↓ are right.

4. **A date whose start has no zone, but whose end has one, gets the wrong length.**
   - Input: `UID:s`, `DTSTART;TZID=America/New_York:20261102T090000`, `DURATION:PT1H` and `RRULE:FREQ=WEEKLY;COUNT=2`. A change has `RECURRENCE-ID:20261109T090000` and `DTSTART:20261109T110000`, both with no zone, and `DTEND;TZID=America/New_York:20261109T120000`.
   - Right: 17:00–18:00 in Berlin, and 2 dates, 2 h, since a "time with no zone is in its series' zone" (NOTES.md). An end with no zone gives that.
   - Seen: 17:00–00:00, and 2 dates, 8 h. An added date does the same: `RDATE;VALUE=PERIOD:20261109T110000/20261109T170000Z`.

5. **A deletion that's just outside its event is silently dropped.**
   - Input: weekly Budget, with `EXDATE` 20261109T090000 on the line after `END:VEVENT`, as a slip in editing by hand would leave it.
   - Right: a reported problem, by rule 6. Only unknown names are exempt, and a stray start is reported.
   - Seen: 4 dates, 4 h, and no problem. It's the same for a stray `STATUS:CANCELLED`, and for an EXDATE inside the event's alarm.

6. **A guest with no CN and no e-mail address is silently dropped.**
   - Input: weekly Budget with `ATTENDEE:Ann Lee`, or with `ATTENDEE:tel:+49301234567`, which RFC 5545 allows.
   - Right: the guest is listed as written, or else reported, by rule 6.
   - Seen: neither is listed. `ann` gives "Nothing matches.", and the totals by guest have all 4 h under "(none)".

7. **An edited all-day date spills into the next day when the clocks go forward.**
   - Input: `DTSTART;VALUE=DATE:20260322` and `RRULE:FREQ=WEEKLY;COUNT=3`. A change has `RECURRENCE-ID;VALUE=DATE:20260329`, `DURATION:P1D`, `LOCATION:Room 9` and no start.
   - Right: it's only on 29 March, as it is if the change repeats its start.
   - Seen: "all day, to Mon 30 Mar", and 30 March has "1 event".

### For the owner to decide
These follow README.md or NOTES.md, or neither rules them out. Each was tried, and the first seven can change a bill with no warning.
- **Canceling a series also cancels the meetings that were already held.** A notice that's sent on 20 November takes weekly Budget from 4 h to 0 h, though three dates had passed.
- **Taking one guest off a meeting cancels it for everyone.** That notice is `METHOD:CANCEL` with the guest and no STATUS (RFC 5546, 3.2.5). Loaded beside the export, it gives 0 h.
- **A meeting that's canceled only in its title, as "Canceled: Budget", is charged.**
- **A series that ends before it starts is charged for one date,** as with weekly Budget and `UNTIL=20261101T225959Z`.
- **An edit with no start undoes an earlier move.** If Budget goes to 14:00–16:00 from 9 November on, and to Room 9 from 16 November on, the last two dates are 09:00–10:00 again. Likewise, a newer change of one date's title alone undoes that date's move, length and room.
- **A change that names only its organizer drops the series' other guests** from that date, and from their totals.
- **`DTSTART;VALUE=DATE:20261102T000000`, with a like end a day later, adds 24 h,** though it's marked as a date.
- An older move of all later dates outlasts a newer one from an earlier date. If Budget goes to 11:00 from 16 November on, and then to 14:00 from 9 November on, only 9 November is at 14:00.
- The search gives the last date of the series, and not of what was typed. If only 9 November was in Room 9, `"room 9"` shows Room 4, last held on 23 November.
- The Day screen doesn't say that an event began on an earlier day. One from 2 November 09:00 reads "09:00–17:00 Wed 4 Nov" on the 4th, beside a total of 17 h.
- Escapes in a guest's name (`CN=Rao\, Priya`, or `^'` for a quote) and quoted-printable text (`B=C3=BCro`) are shown as written.
- Each different definition of a time zone adds about an eighth of a second to the start, so 100 of them take 13 s.
