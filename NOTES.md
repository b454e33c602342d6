# Notes

## Open questions
- SPEC.md doesn't say what "total hours" covers. A series shows its hours so far and, if it ends, its hours still to come. A day shows the hours that fall within it, and overlapping events each count in full. All-day events add no hours.
- SPEC.md doesn't name a file format. The program reads iCalendar (.ics), which is what calendar apps export.

## Rules that must always hold
1. A meeting that was moved appears once, at its new time.
2. A canceled meeting never counts toward total hours, and is never given as the last or the next one.
3. A monthly event on the 31st skips shorter months. It never slides to another day.
4. Browsing a series, even one with no end, never repeats or misses a date.
5. A day shows everything that's on it, and no event hides another.
6. Whatever can't be read in a file is reported. It's never silently dropped.
