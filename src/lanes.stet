// Sets overlapping events side by side.

// The rows of a day that an event covers. `bottom` is the one after its last.
pub data Extent { top: Size, bottom: Size } where top < bottom

// An event takes column number `lane` of the `lane_count` that share the screen's width.
pub data Slot { lane: Size, lane_count: Size }

pub spec fn Extent.shares_a_row(self, other: Extent) -> Bool {
  @top < other.bottom and other.top < @bottom
}

// Different lanes keep two events apart only if both divide the width in the same way.
pub spec fn Slot.is_beside(self, other: Slot) -> Bool {
  @lane != other.lane and @lane_count == other.lane_count
}

// Events that are linked by overlaps divide the width among themselves, so one that overlaps
// nothing has all of it.
pub fn arrange(extents: [Extent]) -> List<Slot> {
  proved require every i in 1..extents.size { extents[i - 1].top <= extents[i].top }

  // **Side by side.** Each event gets a lane, and two that share a row are beside each other.
  claim result.size == extents.size and every slot in result { slot.lane < slot.lane_count }
  claim every j in 0..extents.size {
    every i in 0..j {
      if extents[i].shares_a_row(extents[j]) { result[i].is_beside(result[j]) }
    }
  }

  var slots = List<Slot>(), group_start = 0, group_bottom = 0

  // So once an event starts below a group, all of the later ones do.
  prove every j in 0..extents.size {
    every i in 0..j { extents[i].top <= extents[j].top }
  }

  for at, extent in extents {
    invariant slots.size == group_start and group_start <= at

    // The last event always closes its group.
    invariant at < extents.size or group_start == at
    invariant every i in 0..at { extents[i].bottom <= group_bottom }
    invariant every slot in slots { slot.lane < slot.lane_count }
    invariant every j in group_start..extents.size {
      every i in 0..group_start { extents[i].bottom <= extents[j].top }
    }

    invariant every j in 0..group_start {
      every i in 0..j {
        if extents[i].shares_a_row(extents[j]) { slots[i].is_beside(slots[j]) }
      }
    }

    group_bottom = max(group_bottom, extent.bottom)
    if extents.get(at + 1) is some(next) and next.top < group_bottom { continue }

    lanes = assign_lanes(extents[group_start..at + 1])
    lane_count = (lanes.max() else panic("a group has an event")) + 1
    for lane in lanes { slots.push(Slot { lane, lane_count }) }
    group_start = at + 1
  }

  slots
}

// Gives each event the first lane that's free.
fn assign_lanes(extents: [Extent]) -> List<Size> {
  // Two that share a row never share a lane.
  claim result.size == extents.size
  claim every j in 0..extents.size {
    every i in 0..j {
      result[i] != result[j] or extents[i].bottom <= extents[j].top
    }
  }

  var lanes = List<Size>(), free_from = List<Size>()
  for at, extent in extents {
    invariant lanes.size == at
    invariant every i in 0..at {
      lanes[i] < free_from.size and extents[i].bottom <= free_from[lanes[i]]
    }

    // Events that start together needn't each search the lanes that the one before found busy.
    var lane = if at > 0 and extents[at - 1].top == extent.top { lanes[at - 1] } else { 0 }
    while lane < free_from.size and free_from[lane] > extent.top { lane += 1 }
    if lane == free_from.size {
      free_from.push(extent.bottom)
    } else {
      free_from[lane] = extent.bottom
    }

    lanes.push(lane)
  }

  lanes
}

// Narrower lanes would have no room for a title, so the day scrolls sideways instead.
const min_lane_width = 14

// `right` is the column after its last.
pub data Columns { left: Int, right: Int }

// Where the slot is in so many columns, or none if it's scrolled out of view to show `focus_lane`.
pub fn Slot.columns(self, focus_lane: Size, width: Size) -> Columns? {
  require @lane < @lane_count

  claim if result is some(place) {
    0 <= place.left
      and place.right <= width
      and place.right - place.left >= min(width, min_lane_width)
  }

  // Choosing an event brings it into view, and none is out of view while there's room for all.
  claim if @lane == focus_lane or @lane_count * min_lane_width <= width { result is not none }

  shown = min(@lane_count, max(width / min_lane_width, 1))
  lane = @lane - (focus_lane + 1 - shown).clamp(0, @lane_count - shown)
  if not (0 <= lane < shown) { return none }
  Columns { left: width * lane / shown, right: width * (lane + 1) / shown }
}

// **No event hides another.** Two that are beside each other have no column in common.
pub proof fn beside_is_apart(one: Slot, other: Slot, focus_lane: Size, width: Size) {
  require one.is_beside(other), one.lane < other.lane < other.lane_count

  claim if one.columns(focus_lane, width) returns some(first)
      and other.columns(focus_lane, width) returns some(second) {
    first.right <= second.left
  }
}
