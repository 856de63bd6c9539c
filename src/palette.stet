// The game's colors. It paints its own background, so that it looks the same in any terminal.
import extra/tui { Color, Style }
import ./furniture { Piece }

pub const night: Color = :rgb(18, 18, 18)
pub const floor: Color = :rgb(38, 38, 38)
pub const floor_mark: Color = :rgb(88, 88, 88)
pub const wall: Color = :rgb(208, 208, 198)
pub const text: Color = :rgb(228, 228, 228)
pub const faint_text: Color = :rgb(148, 148, 148)
pub const alarm: Color = :rgb(255, 95, 95)
pub const you: Color = :rgb(95, 215, 255)
pub const partner: Color = :rgb(255, 215, 95)

// The floor of a room that has this share of the partner's belief, from 0 to 1.
// A favorite's tint is at least half strength, since 256 colors show a faint one as bare floor.
pub fn tinted_floor(share: F64, is_favorite: Bool) -> Color {
  strength = if is_favorite { max(share, 0.5) } else { share }
  :rgb(blend(38, 100, strength), blend(38, 82, strength), blend(38, 24, strength))
}

fn blend(from: Int, to: Int, share: F64) -> u8 {
  u8((F64(from) + F64(to - from) * share).to_int_clamped(0, 255))
}

// A piece is filled with a pattern, so it can still be seen in a terminal that has no colors.
pub table upholstery(piece: Piece) -> (Str, Style) {
  :sofa    => ("▒", Style { color: :rgb(215, 95, 95), background: :rgb(135, 0, 0) })
  :desk    => ("═", Style { color: :rgb(215, 175, 135), background: :rgb(135, 95, 0) })
  :carpet  => ("≈", Style { color: :rgb(255, 175, 215), background: :rgb(95, 0, 135) })
  :piano   => ("▌", Style { color: :rgb(255, 255, 255), background: :rgb(0, 0, 0) })
  :giraffe => ("▚", Style { color: :rgb(135, 95, 0), background: :rgb(255, 175, 0) })
  :harp    => ("║", Style { color: :rgb(255, 255, 175), background: :rgb(0, 95, 95) })
}

// The o that a piece pivots on. The giraffe is the only piece that's too bright for white.
pub fn hub(piece: Piece) -> Style {
  color = if piece is :giraffe { night } else { text }
  Style { ..upholstery(piece).1, color, bold: true, reverse: true }
}
