// How the cells look.
import shading { Rgb, Rgba, Vec2, rgb, smoothstep }
import ../rules/dish { Cell }

const roused_color = rgb(0.55, 1.3, 0.22)
const idle_color = rgb(0.03, 0.2, 0.14)

pub const radius: F32 = 0.55

pub data Speck { at: Vec2, heading: Vec2, color: Rgb }

pub fn Speck.of(cell: Cell) -> Speck {
  color = idle_color.mix(roused_color, cell.mind.arousal)
  Speck { at: cell.place.point(), heading: cell.mind.heading, color }
}

// `uv` is a point of the cell's square, whose right side is its front.
pub fn Speck.color_at(self, uv: Vec2) -> Rgba {
  @color.with_alpha(smoothstep(0.5, 0.15, (uv - 0.5).length()))
}
