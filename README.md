# Calendar Archive Browser

This program searches exported calendars (.ics files), and opens each repeating event into its real dates, including those that were moved or canceled. It tells an office manager when a meeting was last held, when it's next due, and how many hours a room was booked. It runs in a terminal, and it only reads the files.

## An example
To learn how many hours Room 4 was booked in the last quarter of 2026, build the program and open the example in Berlin's time zone:

    stet build
    TZ=Europe/Berlin tmp/main examples/office.ics

Type `"room 4"` with its quotes, and press Ctrl+R. Then press `p`, type `2026-Q4` and press Enter. The screen begins with the answer, and goes on to list all eight dates:

    Search  "room 4"
    Period  1 October 2026 to 31 December 2026
    Total   7 dates, 10 h 30 min (+1 canceled)

The canceled date adds no hours, and a date that moved to the Boardroom isn't listed. Press `q` to quit.

## Using it
Name as many files as you like. Times are shown in your computer's time zone, or the one in `TZ`.

The program opens on the search. Type `budget` there to see when that meeting was last held and when it's next due. Enter lists its dates, and Enter again shows that whole day. Words in double quotes have to come together, in order and whole, so `"room 4"` doesn't find Room 14.

| Screen | Keys |
|-|-|
| Search | Type to narrow by title, place or guest. ↑ ↓ choose, and Enter opens the series. Ctrl+R lists the matching dates of a period. Esc clears the search, and then quits. |
| Dates | ↑ ↓, Page Up/Down, Home and End move, and Enter opens the day. `p` asks for a period of up to 3,660 days: `2026`, `2026-Q4`, `2026-11`, `2026-11-17`, or two of these joined by `..`, so `2026..2026-03` is January to March. ← → step by its length. `g` goes through the totals by title, place and guest, where Enter lists a group's dates. |
| Series | ↑ ↓ and Page Up/Down move through its dates, and ← → go to the date that's nearest to a year away. Home is the first date, End the last if there is one, and `t` today. Enter opens the day. |
| Day | ↑ ↓ choose an event, and ← → change the day. Enter opens that event's series. |

Outside the search, Esc goes back and `q` quits. If part of a file couldn't be read, Tab lists what and why.

If rooms are charged by the half hour, add `--round 30` to the command. It takes a whole number of minutes from 1 to 120. Each date's time is then rounded up to a multiple of that before it's added to any total, and each screen with a total says so. A meeting that runs over midnight is rounded once, and each half hour counts on the day that it begins, so the days still add up to the month. Without the option, totals are exact.

The program follows daily, weekly, monthly and yearly rules, moves and cancellations of one date or of "this and all later dates", cancellation notices, Outlook's all-day events, and the time zones that a file names or defines. [NOTES.md](NOTES.md) has the finer rules, and says what it can't follow.

## What's proved
`stet prove` checks these promises for every possible input. Apart from the last, they start from the events as they were read.
- **Browsing** lists a series' dates in order, and never repeats or skips one. A series with no end goes on through the year 9999.
- **A monthly meeting on the 31st** never slides to another day after its first date.
- **A moved date** is listed once, at the time of its newest change. A move of "this and all later dates" that the program follows also shifts the later ones that have no change of their own.
- **A deleted date** stays canceled wherever it was moved to, and canceling a series cancels all of its dates. Both go by the series' newest copy, and need the series itself to be loaded.
- **Totals** count each date once, and a canceled or all-day date adds no hours. "Last held" and "Next" are the nearest dates that aren't canceled.
- **A day** has each date that touches it, and timed events that overlap are placed side by side.
- **A period** lists each matching date of the series that the search finds, once and in order. Its totals by title or by place add up to its own, and cutting it in two loses and adds no time.
- **Rounding** charges a date for the fewest whole units that cover it, even if it runs over midnight.
- **If a file has no reported problem,** each event that was found in it was read, with its rule, its end, and all of its deleted and added dates.

The promises about moves and deletions cover those that clearly name one of the rule's dates, by its day or its exact start.

## What's only tested
`stet test --scripts` tries these on examples, and many of them on generated calendars too.
- Reading the files is only tested. That includes time zones, whether an event is all-day or canceled, which events belong together and which of them is newer.
- So are the days that other rules fall on, and that a series ends where its file says.
- So are the looser ways to name a date, added dates, the length and details of a moved date, and how far later dates shift if their move is written in another zone.
- So are which notices and changes of all later dates apply, the dates of a series that's missing, and that nothing else gets canceled.
- So are what matches a search, reading a period, which group a date goes under, the totals by guest, the wording of rules and problems, and what the screens draw.
- One test loads 100,000 events, and checks that a year of them opens within two seconds.

It isn't proved that the program never stops with an error.

## Limits
The program gives no warning of any of these. It never changes a file, so where the remedy is to correct one, do that in your calendar app or in a text editor.

### What can change a bill
When you search and group:
- `"room 4"` also finds Room 4.1 and Room 4-2. Press `g` twice for the totals by place, which keep them apart.
- Groups ignore case and accents, so Sal A and Sal Å are one room, but an extra space inside a name makes a second group. Two guests with one name are one group, someone who has only an address on some dates is two, and a guest who declined still counts. Press Enter on a group to check its dates.
- With `--round 30`, a meeting from 23:50 to 00:10 is charged wholly to its first day, and the second shows "1 event, 0 h". Choose a period with both days to see all of it.

When you load several exports:
- Old and new exports together may give the answer of neither. A meeting, a move or a cancellation that's only in the old one still counts, but a date that only the old one deletes (EXDATE) is held again. To see the newest export's version, load it alone.
- Different meetings with the same ID (UID) in different files are taken for one, and only the newest is shown. Load such files one at a time.
- If one room's export deletes a date that went to another room, loading both rooms shows it as canceled. Load each room's export by itself.

When you load cancellation notices:
- Canceling a series also cancels the dates that were already held. A notice that only takes one guest off a meeting cancels it for everyone. Leave such notices out.
- If the series isn't loaded, and two equally new notices give it different starts, the order of the files picks which date a notice with only a day cancels. Load the series' export too, or only one of the two notices.

When a date was changed:
- A changed date that gives no place is charged to its series' room, even if it has no room. One that names only its organizer loses the other guests. Give the change its own place and all of its guests.
- An edit with no start, such as a new room from some date on, can undo an earlier move, with its length and its room. And a move of all later dates stops where an older one from a later date begins. Check the series' dates, and correct the change to give the time, length and place that you want.

When a file is oddly written:
- A meeting that's canceled only in its title is charged. Search for `cancel` to find those, and give them `STATUS:CANCELLED`.
- A property with an unknown name is ignored, so a misspelled EXDATE leaves its date held. Check the series after you edit a file by hand.
- A series that ends (UNTIL) before it starts is still charged for its first date. Cancel it or remove it.
- A day that's written with a time, as in `DTSTART;VALUE=DATE:20261102T000000`, isn't all-day, and adds 24 hours. Remove the `T000000` from its start and its end.

### Known bugs
- A change or an added date whose start has no time zone, but whose end has one, can get the wrong length and so the wrong hours. Give both the same zone.
- A deletion or a `STATUS:CANCELLED` that's just outside its event, or inside its alarm, is ignored, so the date is charged. Move that line into the event.
- A guest with neither a name (CN) nor an e-mail address is left out of the search and the totals. Give the guest either one.
- A newer cancellation notice that gives the meeting's start, and its rule if it repeats, wipes out any title, place and length that it doesn't give. The canceled dates are then listed under "(no title)", where you can find them with nothing typed.
- An edited all-day date that gives a length but no start spills into the next day when the clocks go forward. It adds no hours, and giving the edit its start mends it.
- The Dates screen cuts off a title or a place that's longer than a row. Widen the terminal to read it.

### Speed
- Very large COUNTs slow the start, so that 200 weekly series with `COUNT=999999` take about half a minute. Replace such a COUNT with an UNTIL, or remove it.
- Each different definition of a time zone adds about an eighth of a second to the start. Load fewer such files at once, or use standard names such as Europe/Berlin.
- The Dates screen takes about a second and 200 MB for each million dates. Narrow the search or the period if that's too much.
