// Damages a calendar in every place, and expects that nothing goes missing without a word.
import ./archive { Archive }
import ./helpers { archive_of }

// It has each property that the program reads.
const sample = """
  BEGIN:VCALENDAR
  BEGIN:VTIMEZONE
  TZID:Office
  BEGIN:STANDARD
  DTSTART:20201025T030000
  TZOFFSETFROM:+0200
  TZOFFSETTO:+0100
  RRULE:FREQ=YEARLY;BYDAY=-1SU;BYMONTH=10;COUNT=8
  RDATE:20291028T030000
  END:STANDARD
  END:VTIMEZONE
  BEGIN:VEVENT
  UID:1
  SUMMARY:Budget
  DTSTAMP:20270101T000000Z
  DTSTART;TZID=Office:20270105T100000
  DTEND;TZID=Office:20270105T110000
  RRULE:FREQ=WEEKLY;BYDAY=TU,TH;COUNT=6
  EXDATE;TZID=Office:20270107T100000,20270112T100000
  RDATE;VALUE=PERIOD:20270201T090000Z/PT2H
  BEGIN:VALARM
  TRIGGER:-PT5M
  END:VALARM
  END:VEVENT
  BEGIN:VEVENT
  UID:1
  SEQUENCE:1
  RECURRENCE-ID:20270114T090000Z
  SUMMARY:Review
  DTSTART:20270115T090000Z
  DURATION:PT30M
  STATUS:CONFIRMED
  END:VEVENT
  BEGIN:VEVENT
  UID:2
  STATUS:CANCELLED
  DTSTART;VALUE=DATE:20270120
  LAST-MODIFIED:20270101T000000Z
  SUMMARY:Outing
  END:VEVENT
  END:VCALENDAR
  """

fn loaded(lines: [Str]) -> Archive { archive_of(lines.join("\r\n")) }

fn Archive.is_marked(self, title: Str) -> Bool {
  @search(title).all(index => @entries[index].has_problems)
}

expect loaded(sample.lines()).problems == []

test "a stray character in any date, length, rule or status is reported" {
  stray = each("?", "é", "=")
  lines = sample.lines()
  for at, line in lines {
    (head, some(value)) = line.cut(':') else panic("each line has a value")
    if head is "UID" | "SUMMARY" | "TRIGGER" or line == "BEGIN:VCALENDAR" { continue }
    for place in 0..=value.size {
      damaged = "{head}:{value[..place]}{stray}{value[place..]}"
      archive = loaded(lines[..at] + [damaged[..]] + lines[at + 1..])
      expect (damaged, archive.problems.is_empty()) == (damaged, false)
    }
  }
}

test "a line that's lost its colon is reported there, and marks its series and no other" {
  lines = sample.lines()
  for at in 1..lines.size {
    damaged = lines[at].replace(":", " ")
    archive = loaded(lines[..at] + [damaged[..]] + lines[at + 1..])
    expect archive.problems.any(found => found.problem.line == at + 1)

    // The budget meeting's own block, after its UID.
    if 13 <= at <= 23 {
      expect archive.is_marked("Budget") and not archive.is_marked("Outing")
    }
  }
}

test "when any run of lines is lost, each start that's left is shown or there's a problem" {
  lines = sample.lines()
  starts = [
    ("DTSTART;TZID=Office:20270105T100000", "01-05"),
    ("DTSTART:20270115T090000Z", "01-15"),
    ("DTSTART;VALUE=DATE:20270120", "01-20"),
  ]
  for from in 1..lines.size {
    for to in from + 1..=lines.size {
      left = lines[..from] + lines[to..]
      archive = loaded(left)
      if not archive.problems.is_empty() { continue }
      shown = archive.entries.flat_map(entry => helpers.listing(entry.series))
      for (line, day) in starts {
        if left.has(line) {
          expect (from, to, shown.any(row => row.starts_with(day))) == (from, to, true)
        }
      }
    }
  }
}
