# Calendar Archive Browser

A full-screen terminal program that searches exported calendars (.ics files), and opens each repeating event into its real dates, including those that were moved or canceled. It only reads the files.

    stet build
    tmp/main examples/office.ics

Name as many files as you like. In the example, type `budget` to see when that meeting was last held and when it's next due. Enter lists its dates, and Enter again shows that whole day.

To learn how many hours Room 4 was booked last quarter, type `"room 4"`, press Ctrl+R, then `p`, and give the quarter, such as `2026-Q4`. Words in double quotes have to come together, in order and whole, so that doesn't find Room 14.

If rooms are charged by the half hour, run `tmp/main --round 30 examples/office.ics`. It takes a whole number of minutes from 1 to 120. Each date's time is then rounded up to a multiple of that before it's added to any total, and each screen with a total says so. Rows and a day's blocks keep their real times. A meeting that runs over midnight is rounded once, and each half hour counts on the day that it begins, so the days still add up to the month. Without the option, totals are exact.

| Screen | Keys |
|-|-|
| Search | Type to narrow by title, place or guest. ↑ ↓ choose, and Enter opens the series. Ctrl+R lists the matching dates of a period. Esc clears the search, and then quits. |
| Dates | ↑ ↓, Page Up/Down, Home and End move, and Enter opens the day. `p` asks for a period of up to 3,660 days: `2026`, `2026-Q4`, `2026-11`, `2026-11-17`, or two of these joined by `..`, so `2026..2026-03` is January to March. ← → step by its length. `g` goes through the totals by title, place and guest, where Enter lists a group's dates. |
| Series | ↑ ↓ and Page Up/Down move through its dates, and ← → go to the date that's nearest to a year away. Home is the first date, End the last if there is one, and `t` today. Enter opens the day. |
| Day | ↑ ↓ choose an event, and ← → change the day. Enter opens that event's series. |

Outside the search, Esc goes back and `q` quits. If part of a file couldn't be read, Tab lists what and why. Times are shown in your computer's time zone, or the one in `TZ`.

It follows daily, weekly, monthly and yearly rules, moves and cancellations of one date or of "this and all later dates", cancellation notices in any order of the files, Outlook's all-day events, and the time zones that a file names or defines. [NOTES.md](NOTES.md) has the finer rules, and what it can't follow.

## Limits
The program gives no warning of any of these. It never changes a file, so where the remedy is to correct one, do that in your calendar app or in a text editor.

### What can change a bill
When you search and group:
- `"room 4"` also finds Room 4.1 and Room 4-2. Press `g` twice for the totals by place, which keep them apart.
- Groups ignore case and accents, so Sal A and Sal Å are one room, but an extra space inside a name makes a second group. Two guests with one name are one group, someone who has only an address on some dates is two, and a guest who declined still counts. Press Enter on a group to check its dates.
- With `--round 30`, a meeting from 23:50 to 00:10 is charged wholly to its first day, and the second shows "1 event, 0 h". Choose a period with both days to see all of it.

When you load several exports:
- Old and new exports together may give the answer of neither. A meeting, a move or a cancellation that's only in the old one still counts, but a date that only the old one deletes (EXDATE) is held again. To see the newest export's version, load it alone.
- Different meetings with the same ID (UID) in different files are taken for one, and only the newest is shown. Load such files one at a time.
- If one room's export deletes a date that went to another room, loading both rooms shows it as canceled. Load each room's export by itself.

When you load cancellation notices:
- Canceling a series also cancels the dates that were already held. A notice that only takes one guest off a meeting cancels it for everyone. Leave such notices out.
- If the series isn't loaded, and two equally new notices give it different starts, the order of the files picks which date a notice with only a day cancels. Load the series' export too, or only one of the two notices.

When a date was changed:
- A changed date that gives no place is charged to its series' room, even if it has no room. One that names only its organizer loses the other guests. Give the change its own place and all of its guests.
- An edit with no start, such as a new room from some date on, can undo an earlier move, with its length and its room. And a move of all later dates stops where an older one from a later date begins. Check the series' dates, and correct the change to give the time, length and place that you want.

When a file is oddly written:
- A meeting that's canceled only in its title is charged. Search for `cancel` to find those, and give them `STATUS:CANCELLED`.
- A property with an unknown name is ignored, so a misspelled EXDATE leaves its date held. Check the series after you edit a file by hand.
- A series that ends (UNTIL) before it starts is still charged for its first date. Cancel it or remove it.
- A day that's written with a time, as in `DTSTART;VALUE=DATE:20261102T000000`, isn't all-day, and adds 24 hours. Remove the `T000000` from its start and its end.

### Known bugs
- A change or an added date whose start has no time zone, but whose end has one, can get the wrong length and so the wrong hours. Give both the same zone.
- A deletion or a `STATUS:CANCELLED` that's just outside its event, or inside its alarm, is ignored, so the date is charged. Move that line into the event.
- A guest with neither a name (CN) nor an e-mail address is left out of the search and the totals. Give the guest either one.
- A newer cancellation notice that gives the meeting's start, and its rule if it repeats, wipes out any title, place and length that it doesn't give. The canceled dates are then listed under "(no title)", where you can find them with nothing typed.
- An edited all-day date that gives a length but no start spills into the next day when the clocks go forward. It adds no hours, and giving the edit its start mends it.
- The Dates screen cuts off a title or a place that's longer than a row. Widen the terminal to read it.

### Speed
- Very large COUNTs slow the start, so that 200 weekly series with `COUNT=999999` take about half a minute. Replace such a COUNT with an UNTIL, or remove it.
- Each different definition of a time zone adds about an eighth of a second to the start. Load fewer such files at once, or use standard names such as Europe/Berlin.
- The Dates screen takes about a second and 200 MB for each million dates. Narrow the search or the period if that's too much.

## What's proved
These rules start from the events as they were read. Reading them rightly, such as whether one is all-day or canceled, is only tested, and so are time zones. The rules don't promise that the program never stops with an error.

**Browsing.** The rows of a series are its dates in order, with none repeated or left out between them, and they fill the screen unless the whole series fits. ↑ and ↓ go to the very next date, and a page key passes over no date unseen. Of the dates in their direction, ← and → go to the one that's nearest to a year away, or make the shorter jump in a tie, and stay put if there's none. All that holds where moved dates pass unmoved ones too. A series with no end has every later day that its rule falls on, through the year 9999.
- How far a page jumps, and working out the time that's a year away, are only tested.

**The 31st.** After its first date, a monthly series with no BYDAY falls only on its day of the month, whether it names that day (BYMONTHDAY=31) or leaves it to its start, and however it ends. Unless it has BYSETPOS, it falls in each of its months that has the day. A COUNT or an UNTIL stops a rule's days no sooner and no later than it says.
- Which days the other rules fall on is only tested, partly against Python's dateutil. So are the last day of an UNTIL that isn't in UTC, and that a series gets its event's COUNT and UNTIL.

**Moves and deletions.** No date is listed twice. The rest is proved where a change or a deletion names one of the rule's dates by its day, or by its exact start in any zone.
- The newest change to a date puts it at its new time. If that change gives no time, the date stays where the rule and any range (see below) put it.
- If a series has only such changes, and no added dates (RDATE), it gains no date. Dates with no change stay where they were.
- If the series itself is loaded, and not just notices or changes, a deletion in its newest copy cancels its date, wherever that was moved to. If that copy is canceled, so is every date. Deletions in older copies aren't used.
- A cancellation of "this and all later dates" cancels the later ones too, unless another file has the series with a higher SEQUENCE, or there's a newer move of all later dates that may be from the same date.
- Only tested: the looser ways to name a date, which are another time on its day, midnight for a day, a time for an all-day series, a moment at which two dates start, and an added date (but for deleting its day). So are a moved date's length, that nothing else gets canceled, just when a newer change brings canceled dates back, gathering events into series by their UID, reading which is newer, which notices apply, and the dates of a series that's missing.

**Ranges.** A range is a move or an edit of "this and all later dates". Nothing else is taken for one.
- Of the ranges that name the same date of the rule, by its day or its exact start, the newest is followed.
- A range isn't followed if it has no series, if it switches between timed and all-day, or if it has lapsed, which means that another file has the series with a higher SEQUENCE. Nothing is promised of one that moves its date to within 20 days of the ends of the years 0 to 9999.
- Each of the rule's dates that has no change or deletion of its own is listed once, shifted by the latest range that has begun by then, unless that takes it out of those years.
- If the range gives its start in the series' own zone, each date shifts as far on the clock as the first did. If it gives no start, none shifts.
- Only tested: reading RANGE, telling whether a range has lapsed or switches, the shift to a start in another zone, where added and deleted dates land, the length and details that each date takes, and its "moved from".

**Hours.** A series' totals count each date that browsing lists exactly once, at its whole length, as so far or to come. One with no end has only its hours so far. A day's totals count the part of each event that's within it. A canceled or all-day date adds no hours. "Last held" and "Next" are the nearest dates that aren't canceled.

**A day.** It has each date of each series that touches it exactly once, starting on the row for its time. Timed events that overlap share a row, events that share a row get different lanes, and those lanes have no column in common. The chosen event's lane is always in view.
- Scrolling up and down, and drawing the blocks, are only tested.

**A period.** Of the series that the search finds, each date that touches the period and matches by its own details is listed exactly once, at the time that browsing gives it, in order of start. Nothing else is listed. The total counts those dates and the part of each that's within the period, and a canceled or all-day date adds no hours. The groups by title or by place add up to the period's hours, and to its count of dates that aren't canceled. Wherever a period is cut, a date's time in the two parts adds up to its time in the whole, given that times are in whole seconds. No typed period is taken that exceeds 3,660 days, and a step in days leaves no gap and keeps the length.
- Only tested: what matches a search, that the search finds each series that has a matching date, the order by title, reading a period and finding its midnights, steps in months, which group a date goes under, the totals by guest, the order of groups, and that one day's total is the Day screen's.

**Rounding.** With `--round 30`, a date that isn't canceled or all-day is worth its length rounded up to whole half hours, and likewise for other minutes. Totals add up those rounded times, and the rules above hold for them. If a date runs over the edge of a day or a period, each half hour counts whole on the side where it begins. So the parts add up to what the date is worth, and the later part may count nothing.
- Only tested: reading the option, that each screen and each group by guest is given it, the notice, and that the rows and blocks are in the same order and places as without it.

**Problems.** If a file adds no problem to the list, then each event that was found in it is read, with a rule, an end and a RECURRENCE-ID if it gives them, and as many deleted and added dates as it gives. A problem that's found while the files are read stays on the list. That doesn't mean that each event is shown, since one that's read can still lose to another with its UID.
- Splitting a file into lines and events, reading each value rightly and noticing other damage are only tested. Those tests damage a sample in every place, and account for each line of drawn files. The reports of a range that can't be followed, of a deletion at the wrong time and of an event that loses are only tested too. An event that loses to one in another file is never reported, and one that loses to a newer one usually isn't.

## What else is only tested
- Time zones, the search, the wording of rules, telling events with no UID apart, and what the screens do with the proved dates and totals.
- src/exports.tests writes drawn moves and deletions in five ways, around changes of the clocks, and checks the dates, hours, days and screen that come of them. src/ranges_drawn.tests checks the dates, hours, days and periods of drawn ranges.
- src/notices.tests loads drawn exports, invitations and cancellation notices in every order, and checks that the order never decides what's canceled. src/invitations.tests checks that each of a missing series' drawn invitations is listed once.
- src/all_day.tests checks that a drawn all-day series has the same days, and no hours, whether it's written in dates or as Outlook does in UTC.
- src/totals.tests checks each kind of rounded total against a list of the units that drawn meetings are charged.
- test/run.stet types into the built program with 100,000 events loaded, and checks that a year of them, with over 250,000 dates, opens within two seconds.

The program isn't proved free of panics. Some indexes and ranges, such as that an event doesn't end before it starts, are checked at run time.
