// The walls, the attractant and the reservoirs, as the GPU sees and draws them.
import gpu
import graphics { Sampler, Texture }
import shading {
  Rgb, Vec2, abs, exp, fract, noise, rgb, rgba, saturate, sin, smoothstep, transparent, vec2,
}
import ../mazes/maze { Maze }
import ../rules/attractant { Attractant, Level, full, reservoir_depth }
import ../rules/grid { columns, rows }

const bare_floor = rgb(0.001, 0.002, 0.006)
const thin_attractant = rgb(0.035, 0.008, 0.13)
const thick_attractant = rgb(0.012, 0.1, 0.42)
const ripple_light = rgb(0.1, 0.22, 0.6)
const reservoir_light = rgb(0.12, 0.62, 1.1)
const wall_color = rgb(0.011, 0.015, 0.027)
const wall_light = rgb(0.13, 0.19, 0.3)

// Walls are drawn this much thinner than they are, so that a cell against one is still seen whole.
const wall_inset: F32 = 0.45

// Each texture has a pixel for each tile. `shape` holds the maze's clearance and pool. `supply`
// holds the level of the attractant, and how full the tile's reservoir is.
pub type Ground { shape: Texture, supply: Texture }

pub fn Ground.new() -> Ground { Ground { shape: blank_texture(), supply: blank_texture() } }

fn blank_texture() -> Texture {
  sampler = Sampler { repeats: false, mipmaps: false }
  graphics.create_writable_texture(columns, rows, sampler: sampler)
}

pub fn Ground.update(self, maze: Maze, attractant: Attractant) {
  (clearance, pool) = (gpu.Buffer.of(maze.clearance), gpu.Buffer.of(maze.pool))
  @shape.fill((column, row) => {
    tile = row * columns + column
    rgba(clearance.items()[tile], pool.items()[tile], 0, 0)
  })

  (levels, stocks) = (gpu.Buffer.of(attractant.levels), gpu.Buffer.of(attractant.stocks))
  @supply.fill((column, row) => {
    stock = F32(stocks.items()[row * columns + column]) / reservoir_depth
    rgba(shown_level(levels.items(), clearance.items(), column, row), stock, 0, 0)
  })
}

// A wall's tile borrows the level of the open tiles around it. Otherwise the smooth edge of a
// passage would show the dark corners of those tiles.
fn shown_level(levels: [Level], clearance: [F32], column: Int, row: Int) -> F32 {
  if clearance[row * columns + column] > 0 { return F32(levels[row * columns + column]) / full }

  var sum: F32 = 0, count: F32 = 0.001
  for k in 0..9 {
    near =
      (row + k / 3 - 1).clamp(0, rows - 1) * columns + (column + k % 3 - 1).clamp(0, columns - 1)
    if clearance[near] > 0 { (sum, count) = (sum + F32(levels[near]), count + 1) }
  }

  sum / count / full
}

fn Ground.clearance_at(self, point: Vec2) -> F32 { @shape.sample(point / maze.size).r + wall_inset }

// `pixel` is the width of a pixel in tiles, and `time` is in seconds.
pub fn Ground.color_at(self, point: Vec2, pixel: F32, time: F32) -> Rgb {
  clearance = @clearance_at(point)
  shadow = 0.45 + 0.55 * smoothstep(-0.5, 2.6, clearance)
  floor = (@attractant_at(point, time) + @reservoir_at(point, pixel, time)) * shadow
  @wall_at(point, clearance).mix(floor, smoothstep(-pixel, pixel, clearance))
}

// Ripples run down the slope along lines of equal level, which shows where supplies are seeping
// from.
fn Ground.attractant_at(self, point: Vec2, time: F32) -> Rgb {
  level = @supply.sample(point / maze.size).r
  color = bare_floor
    .mix(thin_attractant, smoothstep(0, 0.45, level))
    .mix(thick_attractant, smoothstep(0.3, 1, level))
  crest = (0.5 + 0.5 * sin(level * 60 + time * 5)).powi(4)
  color + ripple_light * (crest * 0.22 * level * smoothstep(1, 0.93, level))
}

fn Ground.reservoir_at(self, point: Vec2, pixel: F32, time: F32) -> Rgb {
  (pool, stock) = (@shape.sample(point / maze.size).g, @supply.sample(point / maze.size).g)
  drift = vec2(0.2, 0.13) * time
  glint = (1 - abs(noise(point * 0.3 + drift) - noise(point * 0.37 - drift + 7))).powi(8)
  inside = smoothstep(0.2 - pixel, 0.2 + pixel, pool)
  outline = exp(-abs(pool - 0.2) * 4)
  reservoir_light * (inside * stock * (0.45 + 0.4 * glint) + outline * 0.35)
}

// A wall's beveled edge catches a light from the top left.
fn Ground.wall_at(self, point: Vec2, clearance: F32) -> Rgb {
  facing = @clearance_at(point - vec2(0.4, 0.5)) - clearance
  bevel = exp(min(clearance, 0) * 3.2) * (0.5 + facing * 0.7)
  grain = noise(point * 0.11) * 0.3 + noise(point * 2.3) * 0.12
  wall_color * (0.8 + grain) + wall_light * max(bevel, 0)
}
