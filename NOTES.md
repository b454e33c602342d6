# Notes
"Limits" and "Known bugs" below are the sections of [README.md](README.md#limits) that say where the program falls short of a rule.

## Rules that must always hold
1. A meeting that was moved appears once, at its new time, whether it moved alone or with all the later ones.
2. A canceled meeting never counts toward total hours, and is never given as the last or the next one. (Limits has the cancellations that aren't recognized.)
3. A monthly event on the 31st skips shorter months. It never slides to another day.
4. Browsing a series, even one with no end, never repeats or misses a date, even where moved dates pass unmoved ones.
5. A day shows everything that's on it, and no event hides another.
6. Whatever can't be read in a file is reported, apart from a property with an unknown name. It's never silently dropped. (But see Known bugs, for a stray deletion or status, and a guest with no name or address.)
7. Each matching date in a period is listed exactly once, and a moved one at its new time.
8. However a period is cut into shorter ones, their hours add up to its own, and so do its groups by title or by place. With nothing typed, one day's total is the Day screen's.
9. Rounding changes only hours, and the order of groups that follows from them. Every date, time and count stays as it is.
10. An all-day event adds no hours. (But see Limits, for a day that's written with a time.)
11. The order in which the files are named never decides whether a notice cancels a meeting. (But see Limits, for two equally new notices with different starts.)

## Other rules
### Searching
- Every word outside quotes has to be part of a title, a place, or a guest's name or address, on any date of the series. Case and accents don't matter. The organizer counts as a guest. An address that's given two names is listed under both.
- Words in quotes have to be within one title, place, guest's name or guest's address. A word there is a run of letters and digits. Until the quote is closed, its last word may be unfinished. Quotes with no word in them match everything.
- Series that are due soonest come first, and then those that were held most recently. That order is fixed when the files are loaded.
- ↻ marks a series that has a repeat rule, and ! one that couldn't be read in full.

### The screens
- From 56 columns up, these are whole: a series' last and next dates, a day's date, the period, every total, and the notice that totals are rounded. A series' or a day's totals go below its dates if they don't fit beside them.
- A date counts as held from the moment that it starts. "Last held", "Next" and the hours follow the clock, once a minute.
- A series' total hours are its hours so far and, if it ends, its hours still to come. A day's or a period's are the hours that fall within it, and overlapping events each count in full. Totals are added up in seconds, and shown in whole minutes.
- With `--round`, a date is rounded up even if it's only a second over, and its units are counted from its start. Even `--round 1` has the notice, which gives the minutes.
- On a series, "a year away" is the same day and time on its own clock, or 28 February for the 29th. ← and → look only at the dates in their direction. A tie goes to the shorter jump, and with no date that way, nothing moves.
- Canceled dates stay in the list and on their day, and say so. If a series that's loaded is canceled, so are all of its dates.
- A day has rows from 08:00 to 18:00, and beyond those wherever it has events.

### The Dates screen
- It lists each date that touches the period and whose own title, place and guests have everything typed, by start and then by title, whatever its case and accents. What doesn't fit on a row goes on below it. (But see Known bugs, for a very long title or place.)
- The period is whole days in the user's zone. It's the current month when the screen is first opened, and is kept between searches.
- A period that's unreadable, doesn't exist, is too long, or whose second part ends before its first begins is refused with the reason. The old one stays, and what was typed can be corrected.
- A step is in months if the period was typed without a day, and otherwise in days. One that would take any of it out of the years 0 to 9999 changes nothing.
- Each date is grouped by its own title, place or guests, or under "(none)". It counts once under each guest, who's known by name, or by address if there's none. A group is spelled as on its first date. Most hours come first, rounded if the totals are, and then names in order.
- A new period keeps the grouping, and an open group stays open even if it then has no dates. Esc from the groups returns to the search, and Ctrl+R always opens on the dates.

### A series' dates
- An event's start is always its first date, and counts toward COUNT, even if its rule wouldn't fall on it. A month that's skipped doesn't count.
- A series keeps its local time in its own zone when the clocks change. In the hour that they repeat, it has only one date for each time on the clock.
- A series with no zone, and an all-day event, are in the user's zone. Any other time with no zone is in its series' zone. (But see Known bugs, for a start with no zone whose end has one.)
- An added date (RDATE) that the rule already has is a duplicate, so its own length doesn't count.
- A move or an edit names its date by its start, its day or another time on that day, and then means the day's planned date, or else its first added one. One that matches no date is shown as an extra date.
- A moved or edited date keeps the series' title, place, guests and length wherever it gives none, and its planned time if it gives no start. (But see Known bugs, for an all-day one when the clocks go forward.)
- A deletion (EXDATE) has to give the date's exact start, or only its day, which means every date that was planned or added for that day. The date is shown as canceled, even if it was also moved and the move is newer.
- A deletion that matches no date cancels nothing. It's reported, and marks its series, just if an uncanceled date was planned or added for its day or now starts on it, on the series' clock.

### All-day events
- An event with Outlook's all-day mark (X-MICROSOFT-CDO-ALLDAYEVENT) is all-day if its start is written as 00:00, and is then on the days as written.
- It's also all-day if it starts at another time in UTC and lasts 23 hours or more. It then runs from the user's midnight that's nearest its start to the one nearest its end, and for at least a day. Of two that are as near, it's the later. Its rule, deletions and changes go by those days, and a change that doesn't say whether it's all-day has its series' mark.
- If an all-day series writes a day as a time in UTC, that's read in the zone that its start names. If it names none, it's read as the user's nearest midnight, which is a day out if its author was over twelve hours away.

### Ranges
A range is a move or an edit of "this and all later dates" (RANGE=THISANDFUTURE). Any that gives a start counts as a move, even to the time first planned.
- Each date that was first planned or added for then or later shifts as far as the first did, on the series' own clock, and within the one series. It takes the length, title, place and guests that the range gives, and says where it moved from, if it moved.
- COUNT, UNTIL, deletions and other changes go by the times first planned. A date's own change applies on top of its range, and keeps the range's time, length and details wherever it gives none.
- A range from a later date replaces it from there on, so neither shifts nor details add up. Of two from the same date, the newest wins.
- A range replaces an older change to its first date, even a cancellation of that date alone, though not a deletion. A change that's just as new or newer goes on top of the range, as do those of later dates at any age.
- Canceling "this and all later dates" cancels each date that was first planned for then or later, and it's shown wherever it was moved to. That holds even if the series no longer has the date that's named, and even for a newer invitation to a series that's missing. Only a newer move of all later dates replaces it, if that's followed and is from the same date.
- A range, or such a cancellation, lapses for the later dates if another file has the series with a higher SEQUENCE.
- A range that matches no date, has no series, switches between timed and all-day, or would take its first date out of the years 0 to 9999 is reported, and is taken as a change to one date. A later date that's shifted out of those years isn't listed.
- The rule's words give the rule as first planned, and the planned date from which each range changed it. Of more than four ranges, they give the number, the first and the last.

### Copies and notices
- Events with the same UID are one series, in whichever files they are. Two with no UID are one event if they differ only in when they were exported (DTSTAMP).
- The newest copy or change wins, by SEQUENCE, then by when it was modified, then by when it was exported, and then by coming later. One that doesn't say when it was modified ties with any time.
- If a copy or a change loses to one in the same file that's just as new but differs, it's reported. So is a copy of any age, if only one of the two repeats.
- A change from an earlier export is dropped if the series no longer has its date. If the stamps don't tell, it's from an earlier one if its SEQUENCE is lower or its file has a replaced copy of the series. But if only the order of equally new copies would drop it, it still outlasts an older notice of its date (rule 11).
- A cancellation notice (METHOD:CANCEL) cancels its series unless it's older than some copy of it, even if it gives no start or rule. If it's just as new, the series keeps its own dates and details. (See Known bugs for a newer one.) A notice of one date likewise cancels it unless another change to that date is newer.

### A series that's missing
- Each moment that its changes name is one date, even on the same day as another, and even at midnight. A change that names only a day means one date on that day, whatever the order of the files (but see rule 11). If a notice or the changes show that the series is all-day, each names a day.
- With only changes, the newest that has a start and isn't canceled stands in for the series.
- With notices too, the dates that a notice gives are canceled, and an invitation to one date is held just if it's newer than all of them and no cancellation of all later dates reaches it. A range counts as an invitation to its first date alone. The series is called canceled only if a notice gives its start and none of its dates is held.

### What can't be read
- A file that's missing or isn't a calendar stops the program with exit code 1. Other damage is listed as a problem, and the rest is loaded. An event with no readable start, or that's cut short, is left out. A change or a notice needs no start, but then its DTEND or RRULE is reported and ignored.
- A rule that can't be followed exactly (hourly or finer, several times a day, BYWEEKNO, BYYEARDAY, or a part with two values) is reported, and its repeats aren't shown.
- If an event gives two different starts, ends, titles or the like, the first is used and the second is reported.
- These are reported and ignored: replies, proposals and other messages (REPLY, COUNTER, DECLINECOUNTER, REFRESH and ADD), EXRULE, a second RRULE, a STATUS or a METHOD that isn't known, a start that's outside any event or to-do, and a change's own RRULE, EXDATE or RDATE, unless its series has the same.
- If a file holds several calendars, each uses its own definition of a zone before another's. A time zone that's neither known nor defined in the file is reported, and the user's is used.
- Files are read as UTF-8, and other bytes show as �. To-dos, journal entries, alarms and descriptions aren't shown.
