// Applies the deletions (EXDATE), and the cancellations of "this and all later dates".
part of assemble

fn cancel_all(edit series: Series, dates: [WallTime]) {
  claim identical(series.plan, old series.plan)
  claim every original: WallTime { is_canceled_from(series, old series, original, dates) }

  for original in dates {
    invariant identical(series.plan, old series.plan)

    series.cancel(original)
  }
}

fn cancels_range(change: Source, main: Source?) -> Bool {
  change.event.cancels_later and not has_lapsed(change, main)
}

// A range lapses if another file has since issued the series again, with a higher SEQUENCE.
fn has_lapsed(change: Source, main: Source?) -> Bool {
  main is some(whole)
    and whole.file != change.file
    and whole.event.revision.sequence > change.event.revision.sequence
}

spec fn is_range_canceled(
  series: Series,
  change: Source,
  sources: [Source],
  main: Source?,
) -> Bool {
  every first: WallTime {
    every later: WallTime {
      if is_change_to(change, series.plan, first) and first <= later {
        series.is_canceled(later) or any move in sources {
          may_move(move, series.plan, first, main)
            and change.event.revision.is_before(move.event.revision)
        }
      }
    }
  }
}

fn cancel_ranges(
  edit series: Series,
  sources: [Source],
  main: Source?,
  moves: Map<WallTime, Newest>,
) {
  proved require are_moves_of(moves, series.plan, sources, main)

  claim every source in sources {
    if cancels_range(source, main) { is_range_canceled(series, source, sources, main) }
  }

  claim is_only_canceled_more(series, old series)

  for source in sources {
    if source.event.replaces is some(replaced) and cancels_range(source, main) {
      first = changed_date(series, replaced)
      is_replaced =
        moves.get(first) is some(move) and source.event.revision.is_before(move.revision)
      if not is_replaced { series.cancel_from(first) }
    }
  }
}
