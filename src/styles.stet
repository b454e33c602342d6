// Color only adds to what the words say, so every screen also works without it.
import extra/tui { Style }
import ./occurrence { Occurrence }

pub const plain = Style {}
pub const heading = Style { bold: true }
pub const muted = Style { dim: true }
pub const warning = Style { color: :yellow }
const moved = Style { color: :cyan }
const canceled = Style { color: :red, dim: true }

pub fn of(occurrence: Occurrence) -> Style {
  if occurrence.is_canceled {
    canceled
  } else if occurrence.moved_from is none {
    plain
  } else {
    moved
  }
}
