fn only_property(contents: [u8]) -> Property {
  document = parse(concat(["BEGIN:VEVENT\r\n", contents, "\r\nEND:VEVENT\r\n"]))
  expect document.problems == [] and document.blocks[0].properties.size == 1
  document.blocks[0].properties[0]
}

test "folded lines are joined, even inside a character" {
  expect only_property("SUMMARY:Bud\r\n get\n\t meeting").value == "Budget meeting"
  expect only_property(concat(["SUMMARY:Caf", [0xc3], "\r\n ", [0xa9]])).value == "Café"
}

test "a quoted parameter may hold colons and semicolons" {
  property = only_property(`attendee;cn="Lee; Ann: CFO";ROLE=CHAIR:mailto:ann@example.com`)
  expect property.name == "ATTENDEE" and property.value == "mailto:ann@example.com"
  expect property.parameter("CN") == "Lee; Ann: CFO" and property.parameter("ROLE") == "CHAIR"
}

test "text loses its escapes" {
  expect only_property(`LOCATION:Room 4\, east\nC:\\new\;`).text() == `Room 4, east C:\new;`
}

test "an alarm's properties aren't its event's" {
  document =
    parse("\u{feff}BEGIN:VEVENT\nBEGIN:VALARM\nSUMMARY:Ring\nEND:VALARM\nUID:1\nEND:VEVENT")
  expect document.problems == []
  expect document.blocks.map(block => (block.parent, block.properties.size)) == [(none, 1), (0, 1)]
}

test "damage is reported by its line, and what follows is still read" {
  document = parse("X:1\nBEGIN:VEVENT\nnonsense\nBEGIN:VEVENT\nEND:VTODO\nEND:VEVENT\nBEGIN:VEVENT")
  expect document.problems.map(problem => problem.line) == [1, 3, 2, 5, 7]
  expect document.blocks.map(block => block.is_complete) == [false, true, false]
}

test "any bytes can be parsed" (contents: List<u8>) { _ = parse(contents) }

table Line    | text: Str {
  begin_event | "BEGIN:VEVENT"
  end_event   | "END:VEVENT"
  begin_alarm | "begin:valarm"
  end_alarm   | "END:VALARM"
  property    | "SUMMARY:Budget"
  no_colon    | "SUMMARY Budget"
  no_name     | ":Budget"
  open_quote  | `ATTENDEE;CN="Ann:mailto:ann@example.com`
  empty       | ""
}

test "each line is kept or reported, and so is each block that doesn't end" (lines: List<Line>) {
  document = parse(lines.map(line => line.text).join("\n"))
  reported = document.problems.map(problem => problem.line)
  kept = document.blocks.flat_map(block => block.properties.map(property => property.line))
  var ends = 0
  for at, line in lines {
    (times_kept, times_reported) =
      (kept.count(it => it == at + 1), reported.count(it => it == at + 1))
    match line {
      :begin_event | :begin_alarm => {
        block = document.blocks.first_where(it => it.line == at + 1) else panic("it began no block")
        expect times_reported == if block.is_complete { 0 } else { 1 }
      }
      :end_event | :end_alarm => ends += 1 - times_reported
      :property => expect times_kept + times_reported == 1
      :no_colon | :no_name | :open_quote => expect (times_kept, times_reported) == (0, 1)
      :empty => expect (times_kept, times_reported) == (0, 0)
    }
  }

  expect ends == document.blocks.count(block => block.is_complete)
}
