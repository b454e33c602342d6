// A notice that a whole series is canceled may give little more than its UID (RFC 5546, 3.2.5). So
// it marks the series that's already known, and doesn't take its place as a newer copy would.
import ./assemble { Source }
import ./event { Event }

// The sources of one series without such notices, and with what they cancel marked.
pub fn apply(take sources: List<Source>) -> List<Source> {
  has_repeats = sources.any(source => source.event.replaces is none and source.event.repeats())
  notices = sources.filter(source => is_short_notice(source.event, has_repeats))
  var others = sources
  others.retain(source => not is_short_notice(source.event, has_repeats))

  // A series takes its changes with it, so they're marked only if it's missing.
  has_copy = others.any(source => source.event.replaces is none)
  for edit source in others {
    if has_copy and source.event.replaces is not none { continue }
    if notices.any(notice => not notice.event.revision.is_before(source.event.revision)) {
      source.event.is_canceled = true
    }
  }

  others
}

fn is_short_notice(event: Event, series_repeats: Bool) -> Bool {
  event.method is :cancel
    and event.replaces is none
    and (event.start is none or (series_repeats and not event.repeats()))
}
