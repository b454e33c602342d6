# Notes

## Open questions
- SPEC.md doesn't say what "total hours" covers. A series shows its hours so far and, if it ends, its hours still to come. A day shows the hours that fall within it, and overlapping events each count in full. All-day events add no hours.
- SPEC.md doesn't name a file format. The program reads iCalendar (.ics), which is what calendar apps export.
- Should a change to "this and all later dates" (RANGE=THISANDFUTURE) be followed? Today it changes only its first date, and is reported as a problem, so later dates and their hours may be wrong. Exports usually split the series in two instead, which is shown as two series.
- Should a property with an unknown name be reported? Today it's ignored, since exports have many that don't matter here. So rule 6 doesn't cover damage that leaves a valid calendar: a misspelled or missing EXDATE leaves its date held, and a change that has lost its RECURRENCE-ID is read as a copy of the whole series.

## Rules that must always hold
1. A meeting that was moved appears once, at its new time.
2. A canceled meeting never counts toward total hours, and is never given as the last or the next one.
3. A monthly event on the 31st skips shorter months. It never slides to another day.
4. Browsing a series, even one with no end, never repeats or misses a date.
5. A day shows everything that's on it, and no event hides another.
6. Whatever can't be read in a file is reported. It's never silently dropped.

## Other rules
Searching
- Every word typed has to be part of a title, a place, or a guest's name or address, on any date of the series. Case and accents don't matter. The organizer counts as a guest.
- Series that are due soonest come first, and then those that were held most recently. That order is fixed when the files are loaded.
- ↻ marks a series that repeats, and ! one that couldn't be read in full.

Dates
- A date counts as held from the moment that it starts. "Last held", "Next" and the hours follow the clock, once a minute.
- Canceled dates stay in the list and on their day, and say so. A date that was deleted (EXDATE) is shown as canceled, even if it was also moved. Canceling a series cancels all of its dates.
- An event's start is always its first date, and counts toward COUNT, even if its rule wouldn't fall on it. A month that's skipped doesn't count.
- A series keeps its local time in its own zone when the clocks change. A time with no zone, and an all-day event, are in the user's zone.
- A deletion has to give the date's exact start, or only its day, which cancels every date that was planned or added for that day. A move or an edit may also give another time on that day, and then means the day's planned date, or else its first added one. One that matches no date is shown as an extra date.
- In the hour that the clocks repeat, a series has only one date for each time on the clock.
- A moved or edited date keeps the series' title, place, guests and length wherever it gives none.
- A day has rows from 08:00 to 18:00, and beyond those wherever it has events.

Files
- Events with the same UID are one series, in whichever files they are. The newest copy wins, by SEQUENCE, then by when it was modified or exported, and then by coming later. One that doesn't say when it was modified ties with any time. A change from an earlier export is dropped if the series no longer has its date.
- A file that's missing or isn't a calendar stops the program with exit code 1. Other damage is listed as a problem, and the rest is loaded. An event with no readable start, or that's cut short, is left out.
- A rule that can't be followed exactly (hourly or finer, several times a day, BYWEEKNO or BYYEARDAY) is reported, and its repeats aren't shown. EXRULE and a second RRULE are reported and ignored.
- If an event gives two different starts, ends, titles or the like, the first is used and the second is reported. A rule that gives a part two values can't be followed.
- These are reported and ignored: a STATUS or a METHOD that isn't known, a start that's outside any event or to-do, and a change's own RRULE, EXDATE or RDATE, unless its series has the same.
- A time zone that's neither known nor defined in the file is reported, and the user's is used.
- Files are read as UTF-8, and other bytes show as �. To-dos, journal entries, alarms and descriptions aren't shown.
