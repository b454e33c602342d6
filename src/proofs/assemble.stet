// What the steps of `assemble` keep track of, to prove its claims.
part of assemble

// Whether `changes` has the newest change to each date, of the sources before `end`.
spec fn are_newest(changes: Map<WallTime, Newest>, sources: Sources, end: Int, plan: Plan) -> Bool {
  (every original, kept in changes {
    kept.is_among(sources.changes) and may_change(sources.changes[kept.index], plan, original)
  })
    and every at, source in sources.changes {
      every original: WallTime {
        if at < end and is_change_to(source, plan, original) {
          changes.get(original) is some(kept) and kept.has_seen(source.event.revision)
        }
      }
    }
}

// The same for the ranges that are followed.
spec fn are_newest_ranges(
  ranges: Map<WallTime, Newest>,
  sources: Sources,
  end: Int,
  plan: Plan,
) -> Bool {
  (every first, kept in ranges {
    kept.is_among(sources.changes) and may_follow(sources.changes[kept.index], plan, first, sources)
  })
    and every at, source in sources.changes {
      every first: WallTime {
        if at < end and must_follow(source, plan, first, sources) {
          ranges.get(first) is some(kept) and kept.has_seen(source.event.revision)
        }
      }
    }
}

// Giving a plan its ranges makes no change point to a date that it didn't before.
proof fn ranges_carry_over(ranges: [Range], before: Plan, plan: Plan, sources: Sources) {
  require before.ranges.in_order.is_empty(), identical(plan, Plan { ..before, ranges: plan.ranges })
  require are_ranges_of(ranges, before, sources), is_permutation(plan.ranges.in_order, ranges)

  claim are_ranges_of(plan.ranges.in_order, plan, sources)

  prove every source in sources.changes {
    every first: WallTime {
      if is_change_to(source, plan, first) { is_change_to(source, before, first) }
    }
  }

  prove every range in ranges {
    every change in sources.changes {
      if comes_from(range, change, before, sources) { comes_from(range, change, plan, sources) }
    }
  }

  prove are_ranges_of(ranges, plan, sources)
  prove every range in plan.ranges.in_order { ranges.has(range) }
}

// Whether two series with the same plan agree about this date.
spec fn is_alike(one: Series, other: Series, original: WallTime) -> Bool {
  one.has_exception(original) == other.has_exception(original)
    and one.is_canceled(original) == other.is_canceled(original)
    and (not one.has_exception(original) or one.span_at(original) == other.span_at(original))
}

// Whether this date is as it was before, but canceled if `dates` has it.
spec fn is_canceled_from(
  series: Series,
  before: Series,
  original: WallTime,
  dates: [WallTime],
) -> Bool {
  series.has_original(original) == before.has_original(original)
    and if before.has_original(original) {
      series.span_at(original) == before.span_at(original)
        and series.is_canceled(original) == (before.is_canceled(original) or dates.has(original))
    }
}

// Whether each date is where it was before, and still canceled if it was.
spec fn is_only_canceled_more(series: Series, before: Series) -> Bool {
  identical(series.plan, before.plan) and every original: WallTime {
    series.has_exception(original) == before.has_exception(original)
      and (not series.has_exception(original)
        or series.span_at(original) == before.span_at(original))
      and (series.is_canceled(original) or not before.is_canceled(original))
  }
}

// Whether one of these dates may be more than the plan has.
spec fn adds_to(plan: Plan, added_dates: [AddedDate]) -> Bool {
  any added in added_dates {
    every original: WallTime { not points_to(added.start, plan, original) }
  }
}

spec fn is_named(time: Time, changes: [Source]) -> Bool {
  any source in changes {
    source.event.replaces is some(named) and identical(named, time)
  }
}
