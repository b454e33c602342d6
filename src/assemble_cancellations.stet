// A date is canceled in any of four ways, which `Series.is_canceled` puts together:
// - With its whole series, by `canceled_with_series`.
// - By its newest change, which `apply_changes` makes its exception.
// - By a deletion (EXDATE) in the newest copy, by `cancel_all`.
// - By a cancellation of "this and all later dates", by `cancel_ranges`.
//
// The first two go by `Source.is_canceled`: the copy or the change says so itself, or notices has
// found that a notice of the whole series cancels it.
part of assemble

// A series takes its changes with it. A notice that only stands in for one doesn't, since an
// invitation may be newer.
fn canceled_with_series(sources: Sources) -> CanceledDates {
  match sources.origin {
    :series(newest) if newest.is_canceled() => :every_date
    :notices(newest) if newest.is_canceled() => :planned_dates
    else => :no_date
  }
}

fn cancel_all(edit series: Series, dates: [WallTime]) {
  claim identical(series.plan, old series.plan)
  claim every original: WallTime { is_canceled_from(series, old series, original, dates) }

  for original in dates {
    invariant identical(series.plan, old series.plan)

    series.cancel(original)
  }
}

fn cancels_range(change: Source, sources: Sources) -> Bool {
  change.event.cancels_later() and not sources.has_lapsed(change)
}

spec fn is_range_canceled(series: Series, change: Source, sources: Sources) -> Bool {
  every first: WallTime {
    every later: WallTime {
      if is_change_to(change, series.plan, first) and first <= later {
        series.is_canceled(later) or any move in sources.changes {
          may_move(move, series.plan, first, sources)
            and change.event.revision.is_before(move.event.revision)
        }
      }
    }
  }
}

fn cancel_ranges(edit series: Series, sources: Sources, moves: Map<WallTime, Newest>) {
  proved require are_moves_of(moves, series.plan, sources)

  claim every source in sources.changes {
    if cancels_range(source, sources) { is_range_canceled(series, source, sources) }
  }

  claim is_only_canceled_more(series, old series)

  for source in sources.changes {
    if source.event.replaces is some(replaced) and cancels_range(source, sources) {
      first = changed_date(series, replaced)
      if not is_replaced(source, first, moves) { series.cancel_from(first) }
    }
  }
}

fn is_replaced(cancellation: Source, first: WallTime, moves: Map<WallTime, Newest>) -> Bool {
  moves.get(first) is some(move) and cancellation.event.revision.is_before(move.revision)
}

// Whether `cancel_ranges` will cancel this date. `series` has no changes to single dates yet.
fn is_reached_by_cancellation(original: WallTime, series: Series, sources: Sources) -> Bool {
  moves = newest_ranges(series, sources, :only_moves)
  sources.changes.any(source => {
    first = changed_date(series, source.event.replaces else return false)
    cancels_range(source, sources) and first <= original and not is_replaced(source, first, moves)
  })
}
