// The moves and edits of "this and all later dates" that a series follows. Each holds until the
// next one begins, so their shifts don't add up.
import time { DayNumber }
import ./occurrence { Details }
import ./series { Length }
import ./wall { Shift, WallTime }

pub data Range {
  // The original start of its first date.
  first: WallTime,
  // How far each date moves, in seconds on the series' own clock.
  shift: Shift,
  // None if each date keeps its own.
  length: Length?,
  details: Frozen<Details>,
}

pub type Ranges { pub readonly in_order: List<Range> }
  claim every j, later in @in_order {
    every earlier in @in_order[..j] { earlier.first <= later.first }
  }

pub fn Ranges.new(ranges: [Range]) -> Ranges {
  claim is_permutation(result.in_order, ranges)

  Ranges { in_order: ranges.sorted_by(range => range.first) }
}

// The range that holds for the date that was first planned for this time.
pub fn Ranges.at(self, original: WallTime) -> read Range? {
  // It's the latest that has begun by then, if any has.
  claim if result is some(found) { @in_order.has(found) and found.first <= original }
  claim every range in @in_order {
    if range.first <= original { result is some(found) and range.first <= found.first }
  }

  @in_order.get(@count_begun(original) - 1)
}

fn Ranges.count_begun(self, original: WallTime) -> Size {
  claim result <= @in_order.size
  claim every at, range in @in_order { (at < result) == (range.first <= original) }

  @in_order.partition_point(range => range.first <= original)
}

pub fn Ranges.shifted(self, original: WallTime) -> WallTime {
  if @at(original) is some(range) { original.plus_seconds(range.shift) } else { original }
}

// Whether a range moves this date out of the years 0 to 9999, which are all that a calendar has.
pub fn Ranges.drops(self, original: WallTime) -> Bool {
  day = @shifted(original).day
  day != original.day and DayNumber.of(day) is none
}

// A run of days whose dates all move by the same number of days.
pub data Stretch { first: Int, last: Int, days_moved: Int }

// The stretch that has this start, for dates that are all planned at its time of day.
pub fn Ranges.stretch_around(self, start: WallTime) -> Stretch {
  claim result.first <= start.day <= result.last
  claim every day: DayNumber {
    if result.first <= day <= result.last {
      @shifted(WallTime { ..start, day }).day == day + result.days_moved
    }
  }

  begun = @count_begun(start)
  Stretch {
    first: if @in_order.get(begun - 1) is some(own) {
      own.first_day(start.second)
    } else {
      Int.min_value()
    },
    last: if @in_order.get(begun) is some(next) {
      next.first_day(start.second) - 1
    } else {
      Int.max_value()
    },
    days_moved: @shifted(start).day - start.day,
  }
}

// The first day on which the range has begun by this time of day.
fn Range.first_day(self, second: Int) -> Int {
  if @first.second <= second { @first.day } else { @first.day + 1 }
}
