fn arranged(rows: [(Size, Size)]) -> List<(Size, Size)> {
  arrange(rows.map(((top, bottom)) => Extent { top, bottom }))
    .map(slot => (slot.lane, slot.lane_count))
}

test "events that only touch each have the whole width" {
  expect arranged([(0, 2), (2, 4)]) == [(0, 1), (0, 1)]
}

test "a lane is used again once it's free" {
  expect arranged([(0, 6), (0, 2), (2, 4), (3, 7), (6, 8), (8, 9)])
    == [(0, 3), (1, 3), (1, 3), (2, 3), (0, 3), (0, 1)]
}

type Small = Size where it <= 12

test "no event hides another, and no width is wasted" (drawn: List<(Small, Small)>) {
  extents =
    drawn.sorted().map(((top, extra)) => Extent { top: 2 * top, bottom: 2 * top + 1 + extra })
  slots = arrange(extents)
  expect slots.size == extents.size and slots.all(slot => slot.lane < slot.lane_count)
  for j in 0..extents.size {
    beside = List.filled_by(j, i => i).filter(i => extents[i].bottom > extents[j].top)
    expect beside.all(
      i => slots[i].lane != slots[j].lane and slots[i].lane_count == slots[j].lane_count
    )
    expect slots[j].lane <= beside.size
  }
}
