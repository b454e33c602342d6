// Divides a day into rows.
//
// A row begins at each start and end of an event, as well as on the hour. So two events share a
// row only if they really overlap, however short they are.
import ./lanes { Extent }
import ./occurrence { Span }

pub type Row = all_day | from(Moment)

pub spec fn first_row(span: Span, midnight: Moment) -> Row {
  if span.is_all_day { :all_day } else { :from(max(span.start, midnight)) }
}

// All-day events have rows of their own, so they're in nobody's way.
pub spec fn are_at_once(one: Span, other: Span) -> Bool {
  not one.is_all_day and not other.is_all_day and one.start < other.end and other.start < one.end
}

// All-day events come first, and then the others by their start.
pub spec fn is_in_order(spans: [Span]) -> Bool {
  every j in 0..spans.size {
    every i in 0..j {
      spans[i].is_all_day or (not spans[j].is_all_day and spans[i].start <= spans[j].start)
    }
  }
}

// The day's rows, and those that each span covers.
pub fn rows_and_extents(spans: [Span], day: Span, office_hours: Span) -> (List<Row>, List<Extent>) {
  proved require is_in_order(spans) and every span in spans { span.overlaps(day.start, day.end) }

  claim result.1.size == spans.size
  claim every at, extent in result.1 {
    extent.bottom <= result.0.size and result.0[extent.top] == first_row(spans[at], day.start)
  }

  claim every j in 0..spans.size {
    every i in 0..j {
      result.1[i].top <= result.1[j].top
        and if are_at_once(spans[i], spans[j]) { result.1[i].shares_a_row(result.1[j]) }
    }
  }

  all_day_count = spans.partition_point(span => span.is_all_day)
  timed = spans[all_day_count..].map(span => clipped(span, day))
  marks = row_starts(timed, day, office_hours)
  extents = List.filled_by(spans.size, at => {
    if at < all_day_count { return Extent { top: at, bottom: at + 1 } }
    extent = extent_among(marks, timed[at - all_day_count])
    Extent { top: all_day_count + extent.top, bottom: all_day_count + extent.bottom }
  })

  (List.filled(all_day_count, Row.all_day) + marks.map(mark => Row.from(mark)), extents)
}

spec fn is_rising(marks: [Moment]) -> Bool {
  every j in 0..marks.size {
    every i in 0..j { marks[i] < marks[j] }
  }
}

// Whether these rows begin at the span's start, and go on until it has ended.
spec fn covers(marks: [Moment], top: Int, bottom: Int, span: Span) -> Bool {
  0 <= top < bottom <= marks.size
    and marks[top] == span.start
    and (bottom == marks.size or marks[bottom] >= span.end)
}

// An event with no length still has a row.
fn extent_among(marks: [Moment], span: Span) -> Extent {
  proved require is_rising(marks) and marks.has(span.start)

  claim covers(marks, result.top, result.bottom, span)

  top = marks.partition_point(mark => mark < span.start)
  Extent { top, bottom: max(marks.partition_point(mark => mark < span.end), top + 1) }
}

fn clipped(span: Span, day: Span) -> Span {
  Span { start: max(span.start, day.start), end: min(span.end, day.end) }
}

fn row_starts(spans: [Span], day: Span, office_hours: Span) -> List<Moment> {
  claim is_rising(result) and every span in spans { result.has(span.start) }

  var marks: List<Moment> = [office_hours.start]
  var first = office_hours.start
  var last = office_hours.end
  for span in spans {
    marks.push(span.start)
    if span.end < day.end { marks.push(span.end) }
    first = min(first, span.start)
    last = max(last, span.end)
  }

  // The half hours inside an event give it room for more than its title.
  var mark = day.start, is_hour = true
  while mark < last {
    if mark >= first and (is_hour or spans.any(span => span.start < mark < span.end)) {
      marks.push(mark)
    }

    mark += 30m
    is_hour = not is_hour
  }

  marks.sort()
  marks.dedup()
  marks
}
