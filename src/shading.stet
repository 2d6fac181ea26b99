// How a reading is shaded for its share of a result's doubt. The glyph says the same as the color,
// for a terminal that has none.
import extra/tui { Style }

pub table Shade | glyph: Str | background: u8 | ink: u8 {
  faint         | "░"        | 58             | 231
  light         | "▒"        | 94             | 231
  medium        | "▓"        | 172            | 16
  strong        | "█"        | 220            | 16
}

pub fn for_portion(portion: F64) -> Shade {
  if portion >= 0.5 { return :strong }
  if portion >= 0.2 { return :medium }
  if portion >= 0.05 { :light } else { :faint }
}

// For the reading's own text.
pub fn Shade.fill(self) -> Style {
  Style { color: :numbered(@ink), background: :numbered(@background) }
}

// For a glyph or a bar beside it.
pub fn Shade.stroke(self) -> Style { Style { color: :numbered(@background) } }
