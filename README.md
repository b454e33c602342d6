# Calendar Archive Browser

A full-screen terminal program that searches exported calendars (.ics files), and opens each repeating event into its real dates, including those that were moved or canceled. It only reads the files.

    stet build
    tmp/main examples/office.ics

Name as many files as you like. In the example, type `budget` to see when that meeting was last held and when it's next due. Enter lists its dates, and Enter again shows that whole day.

| Screen | Keys |
|-|-|
| Search | Type to narrow by title, place or guest. ↑ ↓ choose, and Enter opens the series. Esc clears the search, and then quits. |
| Series | ↑ ↓ and Page Up/Down move through its dates, and ← → jump a year. Home is the first date, End the last if there is one, and `t` today. Enter opens the day. |
| Day | ↑ ↓ choose an event, and ← → change the day. Enter opens that event's series. |

Outside the search, Esc goes back and `q` quits. If part of a file couldn't be read, Tab lists what and why. Times are shown in your computer's time zone, or the one in `TZ`.

It follows daily, weekly, monthly and yearly rules, and the time zones that a file names or defines. [NOTES.md](NOTES.md) has the finer rules, and what it can't follow.

## What's proved
- Stepping through a series, forward or back, always reaches its nearest other date, so none is repeated or missed. A series with no end has every later day that its rule falls on, through the year 9999.
- Once a move has been matched to its date, that date is listed once, at its new time, and the other dates stay where they were.
- A date that's marked as canceled adds nothing to a total of hours. "Last held" and "Next" are the nearest dates that aren't canceled.
- A plain monthly rule (one with no BY parts) falls only on the day of the month that it began on, so the 31st skips shorter months.
- Within a group of overlapping events, two that share a row never get the same lane.

## What's only tested
- Reading the files, time zones, and matching each move or cancellation to its date.
- Which days the other rules fall on, and where a count or an end date stops them. Some of those tests compare with dates from Python's dateutil.
- Gathering the dates that go into a total or a day, and turning a day's times into rows and groups.
- The search, the wording of rules, and all of the screens. test/run.stet types into the built program with 100,000 events loaded.
