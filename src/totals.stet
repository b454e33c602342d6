// Every count of hours that the program shows is added up here.
import ./occurrence { Occurrence }

// The minutes that rooms are charged by.
pub type Minutes = Int where 1 <= it <= 120
pub type Rounding = exact | up_to(Minutes)

pub type Totals {
  pub readonly rounding: Rounding,
  pub readonly count: Int = 0,
  pub readonly canceled: Int = 0,
  pub readonly seconds: Int = 0,
}

pub fn Totals.new(rounding: Rounding) -> Totals { Totals { rounding } }

// The time of the units that have begun, so many seconds into a date.
spec fn charged_after(seconds: Int, rounding: Rounding) -> Int {
  :up_to(minutes) = rounding else return seconds
  seconds.ceil_div(60 * minutes) * 60 * minutes
}

// A canceled or all-day occurrence is worth no time.
pub spec fn seconds_within(found: Occurrence, from: Moment, to: Moment, rounding: Rounding) -> Int {
  if found.is_canceled or found.span.is_all_day { return 0 }
  before = max((from - found.span.start).seconds(), 0)
  within = max((min(found.span.end, to) - max(found.span.start, from)).seconds(), 0)
  charged_after(before + within, rounding) - charged_after(before, rounding)
}

pub spec fn whole_seconds(found: Occurrence, rounding: Rounding) -> Int {
  if found.is_canceled or found.span.is_all_day { return 0 }
  charged_after((found.span.end - found.span.start).seconds(), rounding)
}

// Whether these are the totals of those dates, each at its whole length.
pub spec fn Totals.are_of(self, dates: [Occurrence], rounding: Rounding) -> Bool {
  @rounding == rounding
    and @count == dates.count(found => not found.is_canceled)
    and @canceled == dates.count(found => found.is_canceled)
    and @seconds == dates.sum(found => whole_seconds(found, rounding))
}

// Adds an occurrence, and the part of its time that's between `from` and `to`. Rounding each part
// by itself would charge twice for a unit that's cut, so a unit counts whole where it begins.
pub fn Totals.add(edit self, occurrence: Occurrence, from: Moment, to: Moment) {
  // **Canceled hours.** A canceled occurrence is only counted as canceled.
  claim if occurrence.is_canceled { self == Totals { ..old self, canceled: old @canceled + 1 } }
  claim if not occurrence.is_canceled { @count == old @count + 1 and @canceled == old @canceled }
  claim @seconds == old @seconds + seconds_within(occurrence, from, to, @rounding)
  claim @rounding == old @rounding

  // Any other that has a time adds its whole length if it fits, and never more than that.
  spec length =
    charged_after((occurrence.span.end - occurrence.span.start).seconds(), old @rounding)
  claim old @seconds <= @seconds <= old @seconds + length
  claim if not occurrence.is_canceled
      and not occurrence.span.is_all_day
      and from <= occurrence.span.start
      and occurrence.span.end <= to {
    @seconds == old @seconds + length
  }

  if occurrence.is_canceled {
    @canceled += 1
    return
  }

  @count += 1
  start = max(occurrence.span.start, from)
  end = min(occurrence.span.end, to)
  if start < end and not occurrence.span.is_all_day {
    before = (start - occurrence.span.start).seconds()
    @seconds += rounded(before + (end - start).seconds(), @rounding) - rounded(before, @rounding)
  }
}

fn rounded(seconds: Int, rounding: Rounding) -> Int {
  match rounding {
    :exact => seconds
    :up_to(minutes) => seconds.round_up(60 * minutes)
  }
}

// **Periods add up.** Wherever a period is cut, a date's time in the two parts is its time in the
// whole. Files and zones give their times in whole seconds.
pub proof fn parts_add_up(
  found: Occurrence,
  from: Moment,
  cut: Moment,
  to: Moment,
  rounding: Rounding,
) {
  require from <= cut <= to
  require every moment in [from, cut, found.span.start] { moment.micros() % 1_000_000 == 0 }

  claim seconds_within(found, from, cut, rounding) + seconds_within(found, cut, to, rounding)
    == seconds_within(found, from, to, rounding)

  // It touches the whole just if it touches a part, and has no time in a part that it doesn't.
  claim found.span.overlaps(from, to)
    == (found.span.overlaps(from, cut) or found.span.overlaps(cut, to))
  claim found.span.overlaps(from, to) or seconds_within(found, from, to, rounding) == 0
}

// **Rounding.** A timed date that's held is worth the least multiple of the unit that covers it.
pub proof fn rounds_up(found: Occurrence, minutes: Minutes) {
  spec length = (found.span.end - found.span.start).seconds()
  spec charged = whole_seconds(found, :up_to(minutes))
  claim if found.is_canceled or found.span.is_all_day {
    charged == 0
  } else {
    charged % (60 * minutes) == 0 and length <= charged < length + 60 * minutes
  }
}

// **No odd or double charges.** Any period has whole units of a date, and no more than it's worth.
// The one that it starts in has its time there, rounded up.
pub proof fn charges_whole_units(found: Occurrence, from: Moment, to: Moment, minutes: Minutes) {
  spec exact = seconds_within(found, from, to, :exact)
  spec charged = seconds_within(found, from, to, :up_to(minutes))
  claim charged % (60 * minutes) == 0 and 0 <= charged <= whole_seconds(found, :up_to(minutes))
  claim if from <= found.span.start { exact <= charged < exact + 60 * minutes }
  claim if exact == 0 { charged == 0 }
}
