// Color only adds to what the words say, so every screen also works without it.
import extra/tui { Style }

pub const plain = Style {}
pub const heading = Style { bold: true }
pub const muted = Style { dim: true }
pub const warning = Style { color: :yellow }
pub const moved = Style { color: :cyan }
pub const canceled = Style { color: :red, dim: true }
