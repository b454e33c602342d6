// All of the events that share an identity, from whichever files, and so make up one series.
import ./event { Event }
import ./newest { newest_of, sort_for_ties }

pub data Source {
  // The index of the file that the event came from.
  file: Size,
  event: Event,
  // Whether a notice of the whole series cancels it. See notices.
  is_canceled_by_notice: Bool = false,
}

pub fn Source.is_canceled(self) -> Bool {
  claim if @event.is_canceled { result }

  @event.is_canceled or @is_canceled_by_notice
}

// What the files have of the series itself. It's missing in the last two cases, as in the calendar
// of someone who was invited to just a few dates. The first two hold the newest copy.
pub type Origin =
  | series(Source)   // It's loaded, though its newest copy may be a notice that replaced it.
  | notices(Source)  // Every copy is a cancellation notice.
  | changes          // There's no copy.

// The copies are of the whole series, and each change names one of its dates. Both lists are in the
// order of the files, but for `sort_for_ties`.
pub type Sources {
  pub readonly copies: List<Source>,
  pub readonly changes: List<Source>,
  pub readonly origin: Origin,
}
  claim every it in @copies { it.event.replaces is none }
  claim every it in @changes { it.event.replaces is not none }
  claim (@origin is :series(_)) == @copies.any(it => not it.event.is_notice())
  claim if @origin is :series(newest) | :notices(newest) {
    @copies.has(newest)
      and every it in @copies { not newest.event.revision.is_before(it.event.revision) }
  } else {
    @copies.is_empty()
  }

pub fn Sources.new(take found: List<Source>) -> Sources {
  claim every source: Source {
    (old found).has(source) == (result.copies.has(source) or result.changes.has(source))
  }

  var copies = List<Source>(), changes = List<Source>()
  for source in take found {
    if source.event.replaces is none { copies.push(source) } else { changes.push(source) }
  }

  sort_for_ties(edit copies)
  sort_for_ties(edit changes)
  Sources { origin: origin_of(copies), copies, changes }
}

fn origin_of(copies: [Source]) -> Origin {
  newest = newest_of(copies) else return :changes
  if copies.all(it => it.event.is_notice()) { :notices(newest) } else { :series(newest) }
}

pub fn Sources.into_list(take self) -> List<Source> {
  var all = take @copies
  all.append(take @changes)
  all
}

pub fn Sources.is_empty(self) -> Bool { @copies.is_empty() and @changes.is_empty() }

pub fn Sources.newest_copy(self) -> read Source? {
  claim if result is some(newest) { @copies.has(newest) }
  claim every it in @copies {
    result is some(newest) and not newest.event.revision.is_before(it.event.revision)
  }

  if @origin is :series(newest) | :notices(newest) { newest } else { none }
}

// Each file's copy that would be the newest if that file were named last. A notice loses every tie.
pub fn Sources.possible_newest_copies(self) -> List<Source> {
  var by_file = Map<Size, Source>()
  for source in @copies {
    if @newest_copy()?.event.is_notice() == source.event.is_notice()
        and not @copies.any(it => source.event.revision.is_before(it.event.revision)) {
      by_file[source.file] = source
    }
  }

  by_file.values()
}

// A range, or a cancellation of all later dates, lapses if another file has since issued the series
// again.
pub fn Sources.has_lapsed(self, change: Source) -> Bool {
  // The order of the files may pick the newest copy, and mustn't decide what a notice cancels.
  if change.event.is_notice() { return @copies.any(it => it.is_issued_after(change)) }
  @newest_copy() is some(newest) and newest.is_issued_after(change)
}

fn Source.is_issued_after(self, change: Source) -> Bool {
  @file != change.file and @event.revision.sequence > change.event.revision.sequence
}
