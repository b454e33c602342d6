part of series_page

// If there's room for a walk behind the row that it ended on, those rows have all that it passed.
proof fn walk_is_shown(
  series: Series,
  start: Position,
  passed: [Position],
  is_forward: Bool,
  shown: [Position],
  at: Int,
) {
  require is_walk(series, start, passed, is_forward),
    0 <= at < shown.size,
    passed.last() == shown[at]
  require every position in shown { series.lists(position) }
  require every i in 1..shown.size { are_neighbors(series, shown[i - 1], shown[i]) }
  require if is_forward {
    at + 1 >= passed.size or is_at_end(series, shown[0], false)
  } else {
    shown.size - at >= passed.size or is_at_end(series, shown[shown.size - 1], true)
  }

  decreases passed.size

  claim every other: Position {
    if series.lists(other)
        and if is_forward { start < other <= shown[at] } else { shown[at] <= other < start } {
      shown.has(other)
    }
  }

  if passed.size > 1 {
    walk_is_shown(
      series,
      start,
      passed[..passed.size - 1],
      is_forward,
      shown,
      if is_forward { at - 1 } else { at + 1 },
    )
  }
}
