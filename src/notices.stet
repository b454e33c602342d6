// Applies cancellation notices (METHOD:CANCEL), so that the order of the files never decides what
// they cancel. A notice that a whole series is canceled may give little more than its UID (RFC
// 5546, 3.2.5). So it marks the series that's already known, and takes its place only if it's newer
// and isn't that short.
import ./event { Event }
import ./sources { Source }

// The sources of one series without the short notices, and with what notices cancel marked. Of two
// that are just as new, the one that should win comes later.
pub fn apply(take sources: List<Source>) -> List<Source> {
  if not sources.any(source => source.event.method is :cancel) { return sources }
  has_repeats = sources.any(source => source.event.replaces is none and source.event.repeats())
  notices = sources.filter(source => is_series_notice(source.event))
  var kept = sources
  kept.retain(source => not is_short_notice(source.event, has_repeats))
  copies = kept.filter(source => source.event.replaces is none)

  // A copy with no stamp ties with any other, so a notice has to be as new as all of them.
  cancels_copies = notices.any(notice => copies.all(it => is_as_new(notice, it)))

  // A series takes its changes with it, so they're marked only if it's missing.
  against_changes = if copies.any(it => it.event.method is not :cancel) { [] } else { notices[..] }
  kept.sort_by(source => rank_in_a_tie(source, against_changes))
  for edit source in kept {
    is_copy = source.event.replaces is none
    if (is_copy and cancels_copies) or (not is_copy and is_overtaken(source, against_changes)) {
      source.event.is_canceled = true
    }

    // This can't be left to the newest copy's file, since any of several may be taken for that.
    if source.event.method is :cancel and is_reissued_elsewhere(source, copies) {
      source.event.cancels_later = false
    }
  }

  kept
}

fn is_series_notice(event: Event) -> Bool { event.method is :cancel and event.replaces is none }

fn is_short_notice(event: Event, series_repeats: Bool) -> Bool {
  is_series_notice(event) and (event.start is none or (series_repeats and not event.repeats()))
}

fn is_as_new(one: Source, other: Source) -> Bool {
  not one.event.revision.is_before(other.event.revision)
}

fn is_overtaken(change: Source, notices: [Source]) -> Bool {
  notices.any(notice => is_as_new(notice, change))
}

// A notice of one date wins a tie. One of the whole series needn't, since it has marked the copies.
// And a change with no stamp may tie both with such a notice and with a change that's newer.
fn rank_in_a_tie(source: Source, notices: [Source]) -> Int {
  if is_series_notice(source.event) { return 0 }
  if source.event.method is :cancel { return 2 }
  if is_overtaken(source, notices) { 0 } else { 1 }
}

fn is_reissued_elsewhere(change: Source, copies: [Source]) -> Bool {
  copies.any(
    it => it.file != change.file and it.event.revision.sequence > change.event.revision.sequence
  )
}
