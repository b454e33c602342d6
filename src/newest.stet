// Picks the newest of several copies of a series, or of several changes to one date. Of two that
// are just as new, the later one wins, and the exceptions to that are at the end of this file.
import ./event { Revision }
import ./sources { Source }

// The newest of some sources, by its index. A source that doesn't say when it was modified wins by
// coming later, so `revision` remembers the latest time that any has given.
pub data Newest { index: Size, revision: Revision }

// Whether its revision is that of its source, but for a time that the source leaves out.
pub spec fn Newest.is_among(self, sources: [Source]) -> Bool {
  @index < sources.size
    and sources[@index].event.revision.sequence == @revision.sequence
    and (sources[@index].event.revision.modified is none
      or sources[@index].event.revision == @revision)
}

// Whether its revision is at least as late as this one.
pub spec fn Newest.has_seen(self, other: Revision) -> Bool {
  other.sequence < @revision.sequence
    or (other.sequence == @revision.sequence
      and if other.modified is some(theirs) { @revision.modified is some(mine) and theirs <= mine })
}

pub fn Newest.or_later(self, later: Newest) -> Newest {
  if later.revision.is_before(@revision) { return self }
  is_undated = later.revision.sequence == @revision.sequence and later.revision.modified is none
  if is_undated { Newest { ..self, index: later.index } } else { later }
}

pub fn newest_of(sources: [Source]) -> Source? {
  claim if result is some(kept) { sources.has(kept) }
  claim every source in sources {
    result is some(kept) and not kept.event.revision.is_before(source.event.revision)
  }

  var newest: Newest? = none
  for index, source in sources {
    invariant if newest is some(kept) { kept.is_among(sources) }
    invariant every earlier in sources[..index] {
      newest is some(kept) and kept.has_seen(earlier.event.revision)
    }

    offered = Newest { index, revision: source.event.revision }
    newest = if newest is some(kept) { kept.or_later(offered) } else { offered }
  }

  sources[(try newest).index]
}

// What a source does against one that's just as new, whichever comes later in the files.
type InATie = loses | goes_by_order | wins

fn in_a_tie(source: Source) -> InATie {
  // A notice of the whole series needn't win, since it has marked the copies that it cancels.
  if source.event.replaces is none {
    return if source.event.is_notice() { :loses } else { :goes_by_order }
  }

  if source.event.is_notice() { return :wins }

  // A change with no stamp may tie both with such a notice and with a change that's newer.
  if source.is_canceled_by_notice { :loses } else { :goes_by_order }
}

// Puts copies or changes in the order in which `or_later` has to be given them.
pub fn sort_for_ties(edit sources: List<Source>) {
  claim is_permutation(sources, old sources)

  if sources.all(source => in_a_tie(source) is :goes_by_order) { return }
  sources.sort_by(source => Int(in_a_tie(source)))
}

// Of two changes to one date, its own goes on top of a range that's just as new.
pub fn Newest.or_later_change(self, later: Newest, changes: [Source]) -> Newest {
  is_below =
    changes[later.index].event.changes_later() and not changes[@index].event.changes_later()
  if is_below { later.or_later(self) } else { @or_later(later) }
}
