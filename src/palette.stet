// The game's colors. It paints its own background, so that it looks the same in any terminal.
import extra/tui { Color }

pub const night: Color = :rgb(18, 18, 18)
pub const floor: Color = :rgb(38, 38, 38)
pub const floor_mark: Color = :rgb(88, 88, 88)
pub const wall: Color = :rgb(208, 208, 198)
pub const text: Color = :rgb(228, 228, 228)
pub const faint_text: Color = :rgb(148, 148, 148)
