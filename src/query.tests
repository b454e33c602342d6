import ./occurrence { Guest }

fn finds(typed: Str, details: Details) -> Bool {
  Query.new(typed).is_in(search_text(parts_of(details)))
}

fn finds_title(typed: Str, title: Str) -> Bool { finds(typed, Details { title }) }

test "a phrase's words come together, in order and whole" {
  expect finds_title(
    `"room 4"`,
    each("Room 4", "Big ROOM-4 (east)", "Room 14, room 4", "room room 4"),
  )
  expect not finds_title(
    `"room 4"`,
    each("Room 14", "Room 41", "Room4", "4 Room", "Room B 4", "Boardroom 4"),
  )
}

test "case, accents and punctuation don't matter in a phrase" {
  expect finds_title(each(`"JOSE nunez"`, `" josé,  núñez! "`, "“jose nunez”"), "Jose\u{301} Núñez")
  expect finds_title(`"हिन्दी"`, "हिन्दी 1") and not finds_title(`"हि"`, "हिन्दी 1")
}

test "only the last word of an open quote may be unfinished" {
  expect finds_title(each(`"room 1`, `"ro`, `"room 14`, `"room" "1`), "Room 14")
  expect not finds_title(each(`"room 1"`, `"ro 14`, `"room 4`, `"oom`, `"ro" "14`), "Room 14")
}

test "quotes with no word in them match everything" {
  expect finds_title(each(`"`, `""`, `" - "`), each("", "Budget"))
}

test "a phrase is within one title, place, name or address, and other words are anywhere" {
  details = Details {
    title: "Budget",
    place: "Room 4",
    guests: [Guest { name: "Ann Lee", address: "ann@example.com" }, Guest { name: "Priya Rao" }],
  }

  expect finds(
    each(`"ann lee"`, `"ann@example.com"`, `udg "room 4" riy "ann lee"`, `get"rao"oo`),
    details,
  )
  expect not finds(
    each(`"budget room"`, `"4 ann"`, `"lee ann"`, `"com priya"`, `"room 4" bob`),
    details,
  )
}

table Word | text: Str {
  a        | "a"
  ab       | "ab"
  ba       | "ba"
}

table Gap | text: Str {
  space   | " "
  dash    | " – "
  line    | "\n"
}

test "a phrase is found just where a line has its words in a row" (
  written: List<(Word, Gap)>,
  first: Word,
  others: [Word?; 2],
  is_closed: Bool,
) {
  wanted = [first] + others.filter_map(word => word)
  is_there = List.filled_by(written.size, at => written[at..].first_items(wanted.size)).any(run => {
    last = run.size - 1
    run.size == wanted.size
      and List
        .filled_by(last, at => run[at] == (wanted[at], :space) or run[at] == (wanted[at], :dash))
        .all(it => it)
      and (run[last].0 == wanted[last]
        or (not is_closed and (wanted[last], run[last].0) == (:a, :ab)))
  })

  typed = "\"{wanted.map(word => word.text).join(" ")}{if is_closed { "\"" } else { "" }}"
  expect Query.new(typed).is_in(written.map(((word, gap)) => "{word.text}{gap.text}").join(""))
    == is_there
}
