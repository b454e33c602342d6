import ./helpers { archive_of, autumn, calendar, office }

fn titles(archive: Archive, query: Str = "") -> List<Text> {
  archive.search(query).map(index => archive.entries[index].series.plan.details.title)
}

test "what's due soonest comes first, and what's over comes last" {
  archive = archive_of(office)
  expect archive.problems == []
  expect titles(archive) == [
    "Stand-up", "Auditors on site", "Budget meeting", "Fire drill", "Supplier call",
    "Payroll check", "Holiday party",
  ]
}

test "each word narrows by title, place or guest, whatever its case and accents" {
  archive = archive_of(office)
  expect titles(archive, each("BUDG", "room 4", "nunez", "José@", " lee  budget "))
    == ["Budget meeting"]
  expect titles(archive, "ann lee") == ["Budget meeting", "Payroll check"]
  expect titles(archive, "cafe") == ["Holiday party"]
  expect titles(archive, "budget kitchen") == []
}

test "a phrase in quotes doesn't find a longer word" {
  archive = archive_of(autumn())
  expect titles(archive, `"room 4"`).sorted() == ["Budget", "Budget", "Stocktake"]
  expect titles(archive, "room 4").size == 4
  expect titles(archive, `"room 1`) == ["Stand-up"] and titles(archive, `"room 1"`) == []
}

test "a place that only one date has is found" {
  expect titles(archive_of(office), "boardroom") == ["Budget meeting"]
}

test "a guest is found by name, even if the organizer's line has only the address" {
  guests = "ORGANIZER:mailto:a@example.com ATTENDEE;CN=Lee:mailto:a@example.com"
  expect archive_of(calendar(["DTSTART:20270101 {guests}"])).search("lee") == [0]
}

type Person = ann | bob
data Mention { name: Person?, address: Person, has_scheme: Bool }

test "each name and address of a guest finds the event, and no other does" (
  mentions: List<Mention>,
) {
  lines = mentions.map(it => {
    name = if it.name is some(person) { ";CN=Dr.{person.name}" } else { "" }
    "ATTENDEE{name}:{if it.has_scheme { "mailto:" } else { "" }}{it.address.name}@example.com"
  })

  archive = archive_of(calendar(["DTSTART:20270101 {lines.join(" ")}"]))
  for person in Person.all {
    expect archive.search("dr.{person.name}").has(0) == mentions.any(it => it.name == person)
    expect archive.search("{person.name}@").has(0) == mentions.any(it => it.address == person)
  }
}
