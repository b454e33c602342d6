// Applies the newest change to each date.
part of assemble

fn apply_changes(edit series: Series, sources: Sources) {
  proved require every original: WallTime {
    not (series.plan.has(original) and series.has_exception(original))
  }

  claim identical(series.plan, old series.plan)
  claim every source in sources.changes {
    every original: WallTime {
      if is_change_to(source, series.plan, original) {
        any change in sources.changes {
          follows(series, original, change)
            and not change.event.revision.is_before(source.event.revision)
        }
      }
    }
  }

  // Any other date is left as it was.
  claim every original: WallTime {
    is_alike(series, old series, original)
      or any source in sources.changes { may_change(source, series.plan, original) }
  }

  spec unchanged = series
  changes = newest_changes(series, sources)
  for original, newest in changes {
    invariant identical(series.plan, unchanged.plan)
    invariant every date, kept in changes {
      _rest.has(date) or follows(series, date, sources.changes[kept.index])
    }

    invariant every date: WallTime {
      (changes.has(date) and not _rest.has(date)) or is_alike(series, unchanged, date)
    }

    series.set_exception(original, exception_of(sources.changes[newest.index], series, original))
  }
}

// The newest change to each date, by the date's original start.
fn newest_changes(series: Series, sources: Sources) -> Map<WallTime, Newest> {
  claim are_newest(result, sources, sources.changes.size, series.plan)

  var changes = Map<WallTime, Newest>()
  for index, source in sources.changes {
    invariant are_newest(changes, sources, index, series.plan)

    replaced = source.event.replaces else continue
    original = changed_date(series, replaced)
    if not finds_its_date(source, original, series, changes) and is_left_over(source, sources) {
      continue
    }

    offered = Newest { index, revision: source.event.revision }
    changes[original] = if changes.get(original) is some(kept) {
      kept.or_later_change(offered, sources.changes)
    } else {
      offered
    }
  }

  overrule_older_notices(edit changes, series, sources)
  changes
}

// The order of the files picks among copies that are just as new, and so may decide whether a
// change is left over. That mustn't let an older notice cancel its extra date. So a change that any
// of those copies would keep still counts against a notice.
fn overrule_older_notices(edit changes: Map<WallTime, Newest>, series: Series, sources: Sources) {
  proved require are_newest(changes, sources, sources.changes.size, series.plan)

  claim are_newest(changes, sources, sources.changes.size, series.plan)

  if sources.copies.size < 2 or series.plan.is_canceled() { return }
  notices = notices_on_extra_dates(changes, series, sources)
  if notices.is_empty() { return }
  for index, source in sources.changes {
    invariant are_newest(changes, sources, sources.changes.size, series.plan)

    original = changed_date(series, source.event.replaces else continue)
    rivals = notices.get(original) else continue
    revision = source.event.revision
    if source.is_canceled() or not rivals.all(it => it.is_before(revision)) { continue }
    is_held_in_some_order = sources.possible_newest_copies()
      .any(it => not it.is_canceled() and not is_from_before(source, it, sources))
    if is_held_in_some_order and not is_reached_by_cancellation(original, series, sources) {
      changes[original] = changes[original].or_later(Newest { index, revision })
    }
  }
}

// For each extra date that a notice cancels, the revisions of all of the notices that name it.
fn notices_on_extra_dates(
  changes: Map<WallTime, Newest>,
  series: Series,
  sources: Sources,
) -> Map<WallTime, List<Revision>> {
  var notices = Map<WallTime, List<Revision>>()
  for source in sources.changes {
    if not source.event.is_notice() { continue }
    original = changed_date(series, source.event.replaces else continue)
    kept = changes.get(original) else continue
    if sources.changes[kept.index].event.is_notice() and not series.has_original(original) {
      notices.get_or_insert(original, []).push(source.event.revision)
    }
  }

  notices
}

// Whether the date that a change names is there. A notice also finds an extra date that's only in
// `earlier_changes`, which has all of those, since `sort_for_ties` puts the notices last.
fn finds_its_date(
  change: Source,
  original: WallTime,
  series: Series,
  earlier_changes: Map<WallTime, Newest>,
) -> Bool {
  series.has_original(original) or (change.event.is_notice() and earlier_changes.has(original))
}

// Whether a change comes from an earlier export than the series does. If the series no longer has
// its date, it would be a meeting that never was.
fn is_left_over(change: Source, sources: Sources) -> Bool {
  sources.origin is :series(newest) and is_from_before(change, newest, sources)
}

// `newest` is the copy that's taken for the newest.
fn is_from_before(change: Source, newest: Source, sources: Sources) -> Bool {
  if change.file == newest.file { return false }
  if change.event.revision.modified is some(changed)
      and newest.event.revision.modified is some(exported)
      and changed != exported {
    return changed < exported
  }

  change.event.revision.is_before(newest.event.revision)
    or sources.copies.any(it => it.file == change.file)
}

// A change applies on top of its date's range. One that matches no date is in no range.
fn exception_of(source: Source, series: Series, original: WallTime) -> Exception {
  change = source.event
  plan = series.plan
  (usual, length, details) = if series.has_original(original) {
    (series.span_at(original), plan.length_at(original), plan.details_at(original))
  } else {
    (plan.span_from(original), plan.length, plan.details)
  }

  span = if change.start is some(start) {
    kept_length = if switches_kind(change, plan) {
      default_length(start.basis is :date)
    } else {
      length
    }

    moved_span(start, change.length else kept_length, plan)
  } else {
    Span { ..usual, end: change.length.map(it => usual.start + it.usual_time()) else usual.end }
  }

  Exception {
    span,
    details: Frozen.of(details_of(change, details)),
    is_canceled: source.is_canceled(),
  }
}

fn moved_span(start: Time, length: Length, plan: Plan) -> Span {
  zone = if start.basis is :floating and not plan.is_all_day { plan.zone } else { start.zone }
  span_of(start.wall, zone, length, start.basis is :date)
}

// The index in `changes` of each one that `assemble` passes over, with that of the one that it uses
// instead.
pub fn overruled_changes(sources: Sources) -> List<(Size, Size)> {
  if sources.changes.size < 2 { return [] }
  series = as_first_planned(sources)
  changes = newest_changes(series, sources)
  ranges = newest_ranges(series, sources, :all_ranges)
  var pairs = List<(Size, Size)>()
  for index, source in sources.changes {
    replaced = source.event.replaces else continue
    winner = if followed_from(source, series, sources) is some(first) {
      ranges.get(first)
    } else {
      changes.get(changed_date(series, replaced))
    }

    if winner is some(kept) and kept.index != index { pairs.push((index, kept.index)) }
  }

  pairs
}
