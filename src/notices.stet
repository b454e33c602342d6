// Finds what the notices that a whole series is canceled (METHOD:CANCEL) apply to, so that the
// order of the files never decides it. Such a notice may give little more than its UID (RFC 5546,
// 3.2.5). So it marks the series that's already known, and takes its place only if it's newer and
// isn't that short.
import ./sources { Source, Sources }

// Whether there's nothing but short notices, which make no series.
pub fn are_alone(sources: Sources) -> Bool {
  series_repeats = any_repeats(sources.copies)
  sources.changes.is_empty() and sources.copies.all(it => is_short_notice(it, series_repeats))
}

// Drops the short notices, and sets `is_canceled_by_notice` on the other sources.
pub fn apply(take sources: Sources) -> Sources {
  notices = sources.copies.filter(it => it.event.is_notice())
  if notices.is_empty() { return sources }
  series_repeats = any_repeats(sources.copies)

  // A copy with no stamp ties with any other, so a notice has to be as new as all of them.
  cancels_copies = notices.any(notice => {
    sources.copies.all(it => is_short_notice(it, series_repeats) or is_as_new(notice, it))
  })

  // A series takes its changes with it, so they're marked only if it's missing.
  is_missing = sources.origin is not :series(_)
  var kept = sources.into_list()
  kept.retain(source => not is_short_notice(source, series_repeats))
  for edit source in kept {
    source.is_canceled_by_notice = if source.event.replaces is none {
      cancels_copies
    } else {
      is_missing and notices.any(notice => is_as_new(notice, source))
    }
  }

  Sources.new(kept)
}

fn any_repeats(copies: [Source]) -> Bool { copies.any(it => it.event.repeats()) }

fn is_short_notice(source: Source, series_repeats: Bool) -> Bool {
  event = source.event
  event.is_notice()
    and event.replaces is none
    and (event.start is none or (series_repeats and not event.repeats()))
}

fn is_as_new(one: Source, other: Source) -> Bool {
  not one.event.revision.is_before(other.event.revision)
}
