// How the cells look.
import shading { Quad, Rgba, Vec2, abs, white, fract, mix, rgb, sin, smoothstep, vec2 }
import ../experiment { Experiment }
import ../rules/dish { Cell }
import ../survey/fate { Fate }
import ./lens { Lens }

// These match the figures' colors, in style.css.
const roused_green = rgb(0.5, 1.3, 0.09)
const idle_green = rgb(0.015, 0.36, 0.27)
const roused_coral = rgb(1.8, 0.17, 0.13)
const idle_coral = rgb(0.55, 0.03, 0.08)
const arrived_gold = rgb(1.9, 0.95, 0.12)

// Half the width of the square that a cell is drawn in, in tiles.
const reach: F32 = 0.7

// A cell as the GPU gets it. Each has its own `phase`, so that they don't all ripple together.
pub data Speck { at: Vec2, stride: Vec2, color: Rgba, arousal: F32, phase: F32 }

pub fn specks_of(experiment: Experiment) -> List<Speck> {
  cells = experiment.dish.cells
  List.filled_by(cells.size, i => Speck {
    at: cells[i].place.point(),
    stride: cells[i].mind.stride(),
    color: color_of(cells[i], experiment.census.fate_of(i, cells[i])),
    arousal: cells[i].mind.arousal,
    phase: F32(i) * 0.618,
  })
}

// Most cells hide little of what's behind them, so a dense front adds up to a bright one. Those
// that have arrived hide more, or the reservoir's light would bleach them.
fn color_of(cell: Cell, fate: Fate) -> Rgba {
  match fate {
    :climbing | :straggling => idle_green.mix(roused_green, cell.mind.arousal).with_alpha(0.22)
    :fooled => idle_coral.mix(roused_coral, cell.mind.arousal).with_alpha(0.22)
    :arrived => (arrived_gold * mix(0.7, 1, cell.mind.arousal)).with_alpha(0.8)
  }
}

pub fn Speck.quad(self, lens: Lens) -> Quad { lens.square(@at, @stride.normalize_or_zero(), reach) }

// A resting cell is a lumpy blob. A roused one stretches out, and its front edge ruffles and
// shines. `uv` is a point of its square, whose right side is its front. The color is premultiplied.
pub fn Speck.body_at(self, uv: Vec2, pixel: F32, time: F32) -> Rgba {
  offset = (uv * 2 - 1) * reach / vec2(1 + @arousal * 0.4, 1 - @arousal * 0.15)
  angle = offset.y.atan2(offset.x + 0.0001)
  front = smoothstep(-0.2, 0.4, offset.x)
  lumps = sin(angle * 3 + @phase + time * 1.3) * 0.03
    + sin(angle * 7 - @phase * 3 + time * 5) * (0.01 + 0.03 * front * @arousal)
  inside = 0.31 + lumps - offset.length()

  membrane = smoothstep(0.12, 0, inside) * (0.45 + front * @arousal * 0.8)
  nucleus = smoothstep(0.13, 0.07, (offset + vec2(0.07, 0)).length())
  detail = mix(0.4 + membrane + nucleus * 0.7, 0.95, smoothstep(0.05, 0.15, pixel))
  (@color.rgb() * (detail * mix(0.4, 1, fract(@phase)))).with_alpha(@color.a)
    * smoothstep(-pixel, pixel, inside)
}

// The ring around the cell that's being followed keeps a visible size at any zoom.
fn ring_radius(pixel: F32) -> F32 { max(0.8, 8 * pixel) }

pub fn Speck.ring_quad(self, lens: Lens) -> Quad {
  lens.square(@at, @stride.normalize_or_zero(), ring_radius(lens.pixel) * 1.5)
}

// The ring is thickest at the cell's front. Inside it, the crowd is shaded so that the cell stands
// out. The color is premultiplied.
pub fn ring_at(uv: Vec2, pixel: F32) -> Rgba {
  offset = (uv * 2 - 1) * 1.5
  outside = (offset.length() - 1) * ring_radius(pixel) / pixel
  front = smoothstep(0.6, 0.85, offset.x)
  line = smoothstep(1.2 + front * 1.5, 0.2 + front * 1.5, abs(outside))
  (white * (line * (0.45 + front * 0.6))).with_alpha(smoothstep(3, 0, outside) * 0.8)
}
