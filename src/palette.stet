// The colors. The game can be played without them, but only its color says that a platform beyond
// the nearest shelter is safe.
import extra/tui { Style }

pub const plain = Style {}
pub const faint = Style { color: :numbered(244) }
pub const heading = Style { color: :numbered(110), bold: true }
pub const inspector = Style { color: :numbered(51), bold: true }
pub const lit_stone = Style { color: :numbered(180) }
pub const fogged_stone = Style { color: :numbered(242) }
pub const fog = Style { color: :numbered(239) }
pub const tram = Style { color: :numbered(220), bold: true }
pub const danger = Style { color: :numbered(203), bold: true }
pub const ghost = Style { color: :numbered(136) }
pub const warning = Style { color: :numbered(214), bold: true }
pub const safe = Style { color: :numbered(77), bold: true }
pub const chalk = Style { color: :numbered(213), bold: true }
