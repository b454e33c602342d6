BEGIN:VCALENDAR
VERSION:2.0
PRODID:-//Example//Office calendar//EN
BEGIN:VEVENT
UID:budget@example.com
SUMMARY:Budget meeting
LOCATION:Room 4
ORGANIZER;CN=Ann Lee:mailto:ann@example.com
ATTENDEE;CN=José Núñez:mailto:jose@example.com
DTSTART:20261103T100000
DTEND:20261103T113000
RRULE:FREQ=WEEKLY;BYDAY=TU
EXDATE:20261229T100000
END:VEVENT
BEGIN:VEVENT
UID:budget@example.com
RECURRENCE-ID:20261222T100000
DTSTART:20261218T140000
DTEND:20261218T150000
LOCATION:Boardroom
END:VEVENT
BEGIN:VEVENT
UID:budget@example.com
RECURRENCE-ID:20270105T100000
DTSTART:20270105T100000
STATUS:CANCELLED
END:VEVENT
BEGIN:VEVENT
UID:standup@example.com
SUMMARY:Stand-up
LOCATION:Kitchen
DTSTART:20261102T091500
DURATION:PT15M
RRULE:FREQ=DAILY;BYDAY=MO,TU,WE,TH,FR
END:VEVENT
BEGIN:VEVENT
UID:payroll@example.com
SUMMARY:Payroll check
ATTENDEE;CN=Ann Lee:mailto:ann@example.com
DTSTART:20260831T160000
DURATION:PT1H
RRULE:FREQ=MONTHLY;COUNT=8
END:VEVENT
BEGIN:VEVENT
UID:supplier@example.com
SUMMARY:Supplier call
LOCATION:Phone
ATTENDEE;CN=Priya Rao:mailto:priya@supplier.example
DTSTART;TZID=Europe/London:20261013T110000
DTEND;TZID=Europe/London:20261013T120000
RRULE:FREQ=MONTHLY;BYDAY=2TU;UNTIL=20271231T235959Z
END:VEVENT
BEGIN:VEVENT
UID:drill@example.com
SUMMARY:Fire drill
LOCATION:Car park
DTSTART:20270112T104500
DTEND:20270112T111500
END:VEVENT
BEGIN:VEVENT
UID:audit@example.com
SUMMARY:Auditors on site
DTSTART;VALUE=DATE:20270111
DTEND;VALUE=DATE:20270114
END:VEVENT
BEGIN:VEVENT
UID:party@example.com
SUMMARY:Holiday party
LOCATION:Café Central
DTSTART:20261218T190000
DTEND:20261219T010000
END:VEVENT
END:VCALENDAR
