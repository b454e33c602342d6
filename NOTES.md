# Notes

## Rules that must always hold
1. A meeting that was moved appears once, at its new time, whether it moved alone or with all the later ones.
2. A canceled meeting never counts toward total hours, and is never given as the last or the next one.
3. A monthly event on the 31st skips shorter months. It never slides to another day.
4. Browsing a series, even one with no end, never repeats or misses a date, even where moved dates pass unmoved ones.
5. A day shows everything that's on it, and no event hides another.
6. Whatever can't be read in a file is reported. It's never silently dropped.
7. Each matching date in a period is listed exactly once, and a moved one at its new time.
8. However a period is cut into shorter ones, their hours add up to its own, and so do its groups by title or by place. With nothing typed, one day's total is the Day screen's.
9. Rounding changes only hours, and the order of groups that follows from them. Every date, time and count stays as it is.
10. An all-day event adds no hours.
11. The order in which the files are named never decides whether a notice cancels a meeting.

## Other rules
Searching
- Every word outside quotes has to be part of a title, a place, or a guest's name or address, on any date of the series. Case and accents don't matter. The organizer counts as a guest. An address that's given two names is listed under both.
- Words in double quotes have to come together, in order and whole, within one title, place, guest's name or guest's address. A word there is a run of letters and digits. Until the quote is closed, its last word may be unfinished. Quotes with no word in them match everything.
- Series that are due soonest come first, and then those that were held most recently. That order is fixed when the files are loaded.
- ↻ marks a series that has a repeat rule, and ! one that couldn't be read in full.

Dates
- A date counts as held from the moment that it starts. "Last held", "Next" and the hours follow the clock, once a minute.
- A series' total hours are its hours so far and, if it ends, its hours still to come. A day's are the hours that fall within it, and overlapping events each count in full.
- Of a series' dates after the chosen one, → goes to the one that starts nearest to a year later, and ← does the same backward. That's the same day and time on the series' own clock, or 28 February for the 29th. A tie goes to the shorter jump, and with no date that way, nothing moves.
- From 56 columns up, a series shows its last and next dates and both totals whole. The totals go below the dates if they don't fit beside them.
- Canceled dates stay in the list and on their day, and say so. A date that was deleted (EXDATE) is shown as canceled, even if it was also moved, and the move is newer. If the series itself is loaded, canceling it cancels all of its dates.
- Canceling "this and all later dates" cancels each date that was first planned for then or later, wherever it was moved to. The later dates are held again if another file has the series with a higher SEQUENCE, or if a move replaces the cancellation (see Ranges).
- An event's start is always its first date, and counts toward COUNT, even if its rule wouldn't fall on it. A month that's skipped doesn't count.
- A series keeps its local time in its own zone when the clocks change. A series with no zone, and an all-day event, are in the user's zone. Any other time with no zone is in its series' zone.
- An event with Outlook's all-day mark (X-MICROSOFT-CDO-ALLDAYEVENT) is all-day if its start is written as 00:00, and is then on the days as written.
- It's also all-day if it starts at another time in UTC and lasts 23 hours or more. It then runs from the user's midnight that's nearest its start to the one nearest its end, and for at least a day. Of two that are as near, it's the later. Its rule, deletions and changes go by those days, and a change that doesn't say whether it's all-day has its series' mark.
- If an all-day series writes a day as a time in UTC, that's read in the zone that its start names. If it names none, it's read as the user's nearest midnight, which is a day out if its author was over twelve hours away.
- A deletion has to give the date's exact start, or only its day, which cancels every date that was planned or added for that day. A move or an edit may also give another time on that day, and then means the day's planned date, or else its first added one. One that matches no date is shown as an extra date.
- A deletion that matches no date cancels nothing. It's reported, and marks its series, if an uncanceled date was planned or added for its day or now starts on it, on the series' clock. Otherwise it's silent.
- An added date (RDATE) that the rule already has is a duplicate, so its own length doesn't count.
- In the hour that the clocks repeat, a series has only one date for each time on the clock.
- A moved or edited date keeps the series' title, place, guests and length wherever it gives none, and its planned time if it gives no start. If the series itself is missing, its newest change that has a start and isn't canceled stands in for it.
- Without their series, changes that name different moments are different dates, even on one day, and even if one is midnight. Those that name the same moment are one date, and the newest wins. One that names only a day means one date on that day, whatever the order of the files. But if a notice or the changes show that the series is all-day, each names a day.
- From 56 columns up, a day's date and total are whole. The total goes below the date if it doesn't fit beside it.
- A day has rows from 08:00 to 18:00, and beyond those wherever it has events.

The Dates screen
- It lists each date that touches the period and whose own title, place and guests have everything typed, by start and then by title, whatever its case and accents. What doesn't fit on a row goes on below it.
- The period is whole days in the user's zone. It's the current month when the screen is first opened, and is kept between searches.
- A period of two parts runs from the first day of the first to the last day of the second. It runs backwards if the second ends before the first begins.
- A period that's unreadable, doesn't exist, runs backwards or exceeds 3,660 days is refused with the reason. The old one stays, and what was typed can be corrected.
- A step is the period's own length: in months if it was typed without a day, and otherwise in days. One that would take any of it out of the years 0 to 9999 changes nothing.
- Only the hours within the period count, and all-day dates add none. Totals are added up in seconds, and shown in whole minutes. From 56 columns up, the period and all totals are whole.
- Each date is grouped by its own title, place or guests, or under "(none)". Names that differ only in case or accents are one group, spelled as on its first date. Most hours come first, and then names in order.
- A date counts once under each of its guests. A guest is known by name, or by address if there's none.
- A new period keeps the grouping, and an open group stays open even if it then has no dates. Esc from the groups returns to the search, and Ctrl+R always opens on the dates.

Rounding (`--round`, with 1 to 120 minutes)
- In every total, each date's time is rounded up to a multiple of those minutes, even if it's only a second over. A canceled or all-day date, or one with no length, still adds nothing. Groups are ordered by their rounded hours.
- A date is charged in units of those minutes, from its start. One that runs over midnight is rounded once, and each unit counts whole on the day that it begins, and so in that day's period. With `--round 30`, 23:50–00:10 is 30 min on the first day, and nothing on the second.
- Each screen with a total says that it's rounded, and to how many minutes, even with `--round 1`. From 56 columns up, that notice is whole, and so is a rounded total.

Ranges (a move or an edit of "this and all later dates", RANGE=THISANDFUTURE)
- The series stays one series. Each date that was first planned or added for then or later shifts as far as the first did, on the series' own clock. It takes the length, title, place and guests that the range gives, and says where it moved from, if it moved.
- COUNT, UNTIL, deletions and other changes go by the times first planned. A date's own change applies on top of its range, and keeps the range's time, length and details wherever it gives none.
- A range from a later date replaces it from there on, so neither shifts nor details add up. Of two from the same date, the newest wins.
- A range replaces an older change to its first date. One that's just as new or newer goes on top of the range, as do those of later dates at any age.
- A move of all later dates that's followed replaces a cancellation of all later dates if it's newer and from the same date. Otherwise those dates stay canceled, and are shown at their new times. Any range that gives a start counts as a move, even to the time first planned.
- An edit of all later dates that gives no start, such as only a new place, leaves a cancellation of all later dates in force. It does replace an older cancellation of its first date alone, though not a deletion (EXDATE).
- The rule's words give the rule as first planned, and the planned date from which each range changed it. Of more than four ranges, they give the number, the first and the last.
- A range lapses for the later dates if another file has the series with a higher SEQUENCE.
- One that matches no date, has no series, or switches between timed and all-day is reported, and is taken as a change to one date.
- The calendar has the years 0 to 9999. A later date that's shifted out of them isn't listed, and a range whose first date would be is reported and changes only that.

Files
- The format is iCalendar (.ics), which is what calendar apps export. A property with an unknown name is ignored, and rule 6 doesn't cover it.
- Events with the same UID are one series, in whichever files they are. The newest copy wins, by SEQUENCE, then by when it was modified, then by when it was exported, and then by coming later. One that doesn't say when it was modified ties with any time.
- A change from an earlier export is dropped if the series no longer has its date. If the stamps don't tell, it's from an earlier one if its SEQUENCE is lower or its file has a replaced copy of the series.
- But a cancellation of all later dates from an old export still applies, even if the series no longer has the date that it names. It ends only as "Dates" says, by a higher SEQUENCE or a newer move.
- Two events with no UID are one event if they differ only in when they were exported (DTSTAMP).
- A move or a cancellation that a later export lacks still applies, since the files can't settle whether it was undone.
- If a copy or a change loses to one in the same file that's just as new but differs, it's reported. So is a copy of any age, if only one of the two repeats.
- A cancellation notice (METHOD:CANCEL) cancels its series unless it's older than some copy of it, even if it gives no start or rule. If it's just as new, the series keeps its own dates and details. A notice of one date likewise cancels it unless another change to that date is newer.
- Where notices are all there is of a series, each invitation to one date is listed, and is held just if it's newer than all of them. But a cancellation of all later dates cancels even a newer invitation. The dates that a notice gives are canceled, and a range counts as an invitation to its first date alone. The series is called canceled only if a notice gives its start and none of its dates is held.
- Replies, proposals and other messages (REPLY, COUNTER, DECLINECOUNTER, REFRESH and ADD) are reported and change nothing.
- A file that's missing or isn't a calendar stops the program with exit code 1. Other damage is listed as a problem, and the rest is loaded. An event with no readable start, or that's cut short, is left out. A change or a notice needs no start, but then its DTEND or RRULE is reported and ignored.
- A rule that can't be followed exactly (hourly or finer, several times a day, BYWEEKNO or BYYEARDAY) is reported, and its repeats aren't shown. EXRULE and a second RRULE are reported and ignored.
- If an event gives two different starts, ends, titles or the like, the first is used and the second is reported. A rule that gives a part two values can't be followed.
- These are reported and ignored: a STATUS or a METHOD that isn't known, a start that's outside any event or to-do, and a change's own RRULE, EXDATE or RDATE, unless its series has the same.
- If a file holds several calendars, each uses its own definition of a zone before another's. A time zone that's neither known nor defined in the file is reported, and the user's is used.
- Files are read as UTF-8, and other bytes show as �. To-dos, journal entries, alarms and descriptions aren't shown.
