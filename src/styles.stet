import extra/tui { Style }

pub const heading = Style { color: :cyan, bold: true }
pub const muted = Style { dim: true }
pub const curve = Style { color: :green, bold: true }
pub const warning = Style { color: :yellow }
