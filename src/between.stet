// The occurrences of a series in a period. Totals and days are made from these. They come one at a
// time, since a series that ends in the year 9999 may have millions.
part of series

// Whether this is one of the series' occurrences, and falls at least partly in the period.
pub spec fn Series.has_between(self, found: Occurrence, from: Moment, to: Moment) -> Bool {
  @lists(found.position)
    and found.span == @span_at(found.position.original)
    and found.is_canceled == @is_canceled(found.position.original)
    and found.details == @details_at(found.position.original)
    and found.span.overlaps(from, to)
}

// **Each date once.** Whether `dates` has each occurrence that browsing lists in the period,
// exactly once, and nothing else.
pub spec fn Series.has_just(self, dates: [Occurrence], from: Moment, to: Moment) -> Bool {
  (every found in dates { @has_between(found, from, to) })
    and dates.all_distinct(found => found.position.original)
    and every position: Position {
      if @lists(position) and @span_at(position.original).overlaps(from, to) {
        any found in dates { found.position == position }
      }
    }
}

// It goes through the exceptions, and then through the plan's days from `day` on.
pub type Between {
  pub readonly series: read Series,
  pub readonly from: Moment,
  pub readonly to: Moment,
  // A date that lands before this day is over by `from`.
  earliest: Int,
  exceptions_seen: Size = 0,
  day: Int,
  pub readonly given: ProofOnly<List<Occurrence>> = proof_only([]),
}
  claim every found in @given {
    @series.has_between(found, @from, @to)
      and has_passed(@series, @exceptions_seen, @day, found.position.original)
  }
  claim every original: WallTime {
    @earliest <= earliest_to_reach(@from, @series.plan.length_at(original))
  }
  claim @given.all_distinct(found => found.position.original)
  claim every position: Position {
    if @series.lists(position)
        and @series.span_at(position.original).overlaps(@from, @to)
        and has_passed(@series, @exceptions_seen, @day, position.original) {
      any found in @given { found.position == position }
    }
  }

spec fn has_passed(series: Series, exceptions_seen: Int, day: Int, original: WallTime) -> Bool {
  if series.exceptions.position(original) is some(at) {
    at < exceptions_seen
  } else {
    original.day < day
  }
}

// Each occurrence that falls at least partly between `from` and `to`, in no set order.
pub fn Series.between(self, from: Moment, to: Moment) -> Between {
  claim identical(result.series, self) and result.from == from and result.to == to
  claim result.given == []

  var earliest = earliest_to_reach(from, @plan.length)
  for range in @plan.ranges.in_order {
    if range.length is some(length) { earliest = min(earliest, earliest_to_reach(from, length)) }
  }

  Between { series: self, from, to, earliest, day: @plan.schedule.first }
}

// The earliest day on which a date of this length could start, and last until `moment`.
fn earliest_to_reach(moment: Moment, length: Length) -> Int {
  utc_day(moment - length.time) - length.days - max_days_from_utc
}

pub Between is Iterator {
  fn next(edit self) -> Occurrence? {
    claim identical(@series, old @series) and @from == old @from and @to == old @to
    claim if result is some(found) {
      @given == old @given + [found]
    } else {
      @given == old @given and @series.has_just(@given, @from, @to)
    }

    series = @series
    while @exceptions_seen < series.exceptions.size {
      original = series.exceptions.key_at(@exceptions_seen)
      span = series.exceptions.value_at(@exceptions_seen).span
      @exceptions_seen += 1
      if span.overlaps(@from, @to) {
        found = series.occurrence(Position { start: span.start, original })
        @given = proof_only(@given + [found])
        return found
      }
    }

    latest = utc_day(@to) + max_days_from_utc
    while series.plan.first_landing(@day, @earliest, latest) is some(day) {
      start = series.plan.start_on(day)
      @day = day + 1
      if series.exceptions.has(start) { continue }
      found = series.occurrence(series.plan.position_of(start))
      if found.span.overlaps(@from, @to) {
        @given = proof_only(@given + [found])
        return found
      }
    }

    none
  }
}
