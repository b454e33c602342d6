# Reviews

## 7 January 2027, at d5c11d4

I read the code and its claims, and typed into the built program on a terminal.
- 40 drawn calendars, with repeats, moves and deletions in six zones, were checked against Python's dateutil, with and without `--round`. All 902 totals of periods and places agreed.
- 2,000 random keys, with resizing and dates in the years 0 and 9999, caused no crash.
- By hand: cancellation notices, several exports in either order, the same file twice, names in other scripts, odd values of `--round` and `TZ`, narrow screens, and a series with 7,300 changes in 50 exports (1.7 s).

Below, the user is in Europe/Berlin, and times with no Z have `TZID=Europe/Berlin`. "Weekly Budget" is `UID:s`, `SUMMARY:Budget`, `LOCATION:Room 4`, `DTSTART` 20261102T090000, `DTEND` 20261102T100000 and `RRULE:FREQ=WEEKLY;COUNT=4`. Totals are those of `2026-11`.

### Bugs, worst first
None of them adds a problem to the list.

1. **An edit of all later dates brings back a canceled date, and its hours count.**
   - Input: weekly Budget, and two changes to it. One has `SEQUENCE:1`, `RECURRENCE-ID` 20261109T090000 and `STATUS:CANCELLED`. The other has `SEQUENCE:2`, `RECURRENCE-ID;RANGE=THISANDFUTURE` 20261109T090000, `LOCATION:Room 9` and no start.
   - Right: 3 dates, 3 h (+1 canceled). The ticket says "An edit of all later dates that gives no start doesn't replace a cancellation", and NOTES.md that it "replaces no cancellation". (NOTES.md also says "A range replaces an older change to its first date". If the owner meant only cancellations of all later dates, it's the note that's wrong.)
   - Seen: 9 November is held in Room 9, and the series has 4 dates, 4 h.

2. **An Outlook all-day event that's written in UTC adds 24 hours.**
   - Input: `DTSTART:20261101T230000Z`, `DTEND:20261102T230000Z` and `X-MICROSOFT-CDO-ALLDAYEVENT:TRUE`.
   - Right: all day on 2 November, and 0 h, since all-day events add no hours. The same moments and mark give that when they're written as midnights in Berlin.
   - Seen: "00:00–00:00", and 1 date, 24 h.

3. **A cancellation notice that isn't older is ignored if its file is named first.**
   - Input: export.ics has `UID:a`, `SEQUENCE:1`, `DTSTAMP:20261001T000000Z`, `SUMMARY:Budget`, `DTSTART` 20261102T090000 and `DURATION:PT1H`. cancel.ics has `METHOD:CANCEL`, and the same event with `STATUS:CANCELLED`. Run it on `cancel.ics export.ics`, which is the order of `*.ics`.
   - Right: 0 dates, 0 h (+1 canceled), since a notice "cancels its series unless it's older" (NOTES.md). The other order gives that, and so does this order if the notice has only its UID, SEQUENCE and DTSTAMP.
   - Seen: it's held, with 1 date, 1 h. It's the same if the export has no DTSTAMP, and for weekly Budget with a notice that repeats the rule (4 dates, 4 h).

4. **Of two dates on one day whose series is missing, one is lost.**
   - Input: one file with two events of `UID:a`, each with `DURATION:PT1H` and `DTSTAMP:20261001T000000Z`. Morning has `RECURRENCE-ID` and `DTSTART` 20261102T090000, and `LAST-MODIFIED:20260901T000000Z`. Afternoon has 20261102T150000 for both, and `LAST-MODIFIED:20260902T000000Z`. A guest who's invited to just those two dates has such a calendar.
   - Right: 2 dates, 2 h, or at least a reported problem, as there is when the two are just as new. They name different dates, and nothing may be silently dropped (rules 5 and 6).
   - Seen: only Afternoon, and 1 date, 1 h.

5. **A cancellation notice that gives a start wipes out the meeting's title, place and length.**
   - Input: an export with `UID:a`, `SEQUENCE:0`, `SUMMARY:Budget`, `LOCATION:Room 4` and 2 November 09:00–10:00. Then a `METHOD:CANCEL` file with `UID:a`, `SEQUENCE:1`, `STATUS:CANCELLED` and the same `DTSTART`, but no title, place or end.
   - Right: "09:00–10:00  Budget · Room 4 · canceled", found by `budget`. Canceled dates stay in the list, and a notice with no start does keep the title and the length.
   - Seen: "09:00  (no title) · canceled", and `budget` gives "Nothing matches." Weekly Budget loses them too, if the notice gives its start and rule.

6. **The Dates screen cuts off a title or a place that's longer than a row.**
   - Input: at 80 columns, two dates in "Head office, North building, third floor, east wing, large conference room 14" and "… room 15".
   - Right: both whole, since "What doesn't fit on a row goes on below it" (NOTES.md).
   - Seen: both end in "large conference ro…".

### For the owner to decide
These follow README.md or NOTES.md, or neither rules them out. Each was tried, and the first eight can change a bill with no warning.
- **A date that went to another room isn't charged.** If Room 4's export deletes 9 November (EXDATE), and Room 9's has that date as a newer change, loading both shows it as canceled: 3 h, and not 4.
- **Two meetings with one UID in different files are one.** With Budget and Training both as `UID:1`, Budget is gone.
- **Old and new exports together give neither's answer.** A date that the old one cancels by STATUS stays canceled, but one that it deletes by EXDATE is held again. A meeting that's only in the old one still counts.
- **A changed date with no place is charged to the series' room,** even if the place was left out because it has none.
- **`"room 4"` also finds Room 4.1 and Room 4-2,** so README.md's recipe adds in their hours. The groups by place keep them apart.
- **Groups join and split names.** Sal A, Sal Å and Sal Ä are one room, and "Room 1" with two spaces is a second one. Two guests named Ann Lee are one, her dates with only an address go under another, and a guest who declined still counts.
- **A misspelled EXDATE leaves its date held.**
- **With `--round 30`, 23:50–00:10 gives its second day "1 event, 0 h".** That's the open question in NOTES.md.
- A series with no end that's canceled from February on still says "with no end" and "To come no end", so its remaining hours aren't shown.
- Without `--round`, a Day screen of 56 columns can cut off both its date and its total: "Wednesday 30 September…   2 events, 10 h 25 min (+1 c…".
- A very large COUNT slows the start: 200 weekly series with `COUNT=999999` take 27 s, and 1,000 yearly ones with `COUNT=999` take 7 s.
