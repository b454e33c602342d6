// Sets overlapping events side by side.

// The rows of a day that an event covers. `bottom` is the one after its last.
pub data Extent { top: Size, bottom: Size } where top < bottom

// An event takes column number `lane` of the `lane_count` that share the screen's width.
pub data Slot { lane: Size, lane_count: Size }

// Events that are linked by overlaps divide the width among themselves, so one that overlaps
// nothing has all of it.
pub fn arrange(extents: [Extent]) -> List<Slot> {
  require every i in 1..extents.size { extents[i - 1].top <= extents[i].top }

  var slots = List<Slot>(), group_start = 0, group_bottom = 0
  for at, extent in extents {
    group_bottom = max(group_bottom, extent.bottom)
    if extents.get(at + 1) is some(next) and next.top < group_bottom { continue }

    lanes = assign_lanes(extents[group_start..at + 1])
    lane_count = (lanes.max() else panic("a group has an event")) + 1
    for lane in lanes { slots.push(Slot { lane, lane_count }) }
    group_start = at + 1
  }

  slots
}

// Gives each event the first lane that's free.
fn assign_lanes(extents: [Extent]) -> List<Size> {
  // **Side by side.** Each event gets a lane, and two that share a row never share a lane.
  claim result.size == extents.size
  claim every j in 0..extents.size {
    every i in 0..j {
      result[i] != result[j] or extents[i].bottom <= extents[j].top
    }
  }

  var lanes = List<Size>(), free_from = List<Size>()
  for at, extent in extents {
    invariant lanes.size == at
    invariant every i in 0..at {
      lanes[i] < free_from.size and extents[i].bottom <= free_from[lanes[i]]
    }

    // Events that start together needn't each search the lanes that the one before found busy.
    var lane = if at > 0 and extents[at - 1].top == extent.top { lanes[at - 1] } else { 0 }
    while lane < free_from.size and free_from[lane] > extent.top { lane += 1 }
    if lane == free_from.size {
      free_from.push(extent.bottom)
    } else {
      free_from[lane] = extent.bottom
    }

    lanes.push(lane)
  }

  lanes
}
