// The walls, the attractant and the reservoirs, as the GPU sees and draws them.
import gpu
import graphics { Sampler, Texture }
import shading {
  Rgb, Vec2, abs, direction, exp, floor, noise, random, rgb, rgba, saturate, sin, smoothstep, sqrt,
  vec2,
}
import ../mazes/maze { Maze }
import ../rules/attractant { Attractant, Level, full, reservoir_depth }
import ../rules/grid { columns, rows }
import ./lens { Lens }
import ./light { Light }

const bare_floor = rgb(0.0005, 0.001, 0.003)
const thin_attractant = rgb(0.05, 0.006, 0.13)
const thick_attractant = rgb(0.012, 0.06, 0.34)
const attractant_light = rgb(0.09, 0.26, 0.8)
const reservoir_light = rgb(0.07, 0.55, 1.3)
const wall_color = rgb(0.007, 0.01, 0.019)
const wall_light = rgb(0.07, 0.1, 0.17)

// Walls are drawn this much thinner than they are, so that a cell against one is still seen whole.
const wall_inset: F32 = 0.45

// That would hide a thin wall, so one is drawn at least this deep. A sliver of one tile has to be
// deeper, to meet its next tile at a corner.
const faintest_wall: F32 = 0.4
const sliver_depth: F32 = 1.5

// Each texture has a pixel for each tile. `shape` holds the maze's clearance and pool. `supply`
// holds the level of the attractant, and how full the tile's reservoir is.
pub type Ground { shape: Texture, supply: Texture }

pub fn Ground.new() -> Ground { Ground { shape: blank_texture(), supply: blank_texture() } }

fn blank_texture() -> Texture {
  sampler = Sampler { repeats: false, mipmaps: false }
  graphics.create_writable_texture(columns, rows, sampler: sampler)
}

pub fn Ground.update(self, maze: Maze, attractant: Attractant) {
  (clearance, pool) = (gpu.Buffer.of(maze.clearance), gpu.Buffer.of(maze.pool))
  @shape.fill((column, row) => {
    shown = shown_clearance(clearance.items(), column, row)
    rgba(shown, pool.items()[row * columns + column], 0, 0)
  })

  (levels, stocks) = (gpu.Buffer.of(attractant.levels), gpu.Buffer.of(attractant.stocks))
  @supply.fill((column, row) => {
    stock = F32(stocks.items()[row * columns + column]) / reservoir_depth
    rgba(shown_level(levels.items(), clearance.items(), column, row), stock, 0, 0)
  })
}

// The picture blends this from tile to tile, and shows a wall wherever it's negative.
fn shown_clearance(clearance: [F32], column: Int, row: Int) -> F32 {
  actual = clearance[row * columns + column]
  shown = actual + wall_inset
  if actual > 0 or shown <= -faintest_wall { return shown }
  if is_between_openings(clearance, column, row, 1) { return -sliver_depth }
  if is_between_openings(clearance, column, row, 2) { -faintest_wall } else { shown }
}

// Whether a walk around a tile, at this distance, crosses more than one stretch of open ground.
fn is_between_openings(clearance: [F32], column: Int, row: Int, distance: Int) -> Bool {
  var x = column - distance, y = row - distance, across = 1, down = 0, openings = 0
  for _ in 0..4 {
    for _ in 0..2 * distance {
      was_wall = clearance[tile_near(x, y)] <= 0
      (x, y) = (x + across, y + down)
      if was_wall and clearance[tile_near(x, y)] > 0 { openings += 1 }
    }

    (across, down) = (-down, across)
  }

  openings > 1
}

fn tile_near(column: Int, row: Int) -> Int {
  row.clamp(0, rows - 1) * columns + column.clamp(0, columns - 1)
}

// A wall's tile borrows the level of the open tiles around it. Otherwise the smooth edge of a
// passage would show the dark corners of those tiles.
fn shown_level(levels: [Level], clearance: [F32], column: Int, row: Int) -> F32 {
  if clearance[row * columns + column] > 0 { return F32(levels[row * columns + column]) / full }

  var sum: F32 = 0, count: F32 = 0.001
  for k in 0..9 {
    near = tile_near(column + k % 3 - 1, row + k / 3 - 1)
    if clearance[near] > 0 { (sum, count) = (sum + F32(levels[near]), count + 1) }
  }

  sum / count / full
}

fn Ground.clearance_at(self, point: Vec2) -> F32 { @shape.sample(point / maze.size).r }

pub fn Ground.color_at(self, point: Vec2, light: Light, lens: Lens, time: F32) -> Rgb {
  (clearance, pixel) = (@clearance_at(point), lens.pixel)
  glow = light.glow_at(point) * lens.crowd_brightness
  passage = @attractant_at(point, clearance, time)
    + @reservoir_at(point, pixel, time)
    + light.trails_at(point) * lens.crowd_brightness
    + glow * 0.5
  @wall_at(point, clearance, glow).mix(passage, smoothstep(-pixel, pixel, clearance))
}

// Cells can follow mere traces, so the colors go by the level's square root, which shows those too.
// Ripples run down the slope along lines of equal level, and show where supplies are seeping from.
fn Ground.attractant_at(self, point: Vec2, clearance: F32, time: F32) -> Rgb {
  depth = sqrt(max(@supply.sample(point / maze.size).r, 0))
  color = bare_floor
    .mix(thin_attractant, smoothstep(0, 0.55, depth))
    .mix(thick_attractant, smoothstep(0.4, 1, depth))
  ripple = (0.5 + 0.5 * sin(depth * 70 + time * 6)).powi(6) * smoothstep(1, 0.9, depth)
  meniscus = exp(-max(clearance, 0) * 0.9) * depth
  color + attractant_light * (depth * (ripple * 0.2 + meniscus * 0.5 + motes(point, depth, time)))
}

// Twinkling specks, which thin out as the attractant does.
fn motes(point: Vec2, depth: F32, time: F32) -> F32 {
  square = (point / 1.5).map(floor)
  seed = square.x.to_int_clamped(0, 999) * 3000 + square.y.to_int_clamped(0, 999) * 3
  phase = random(seed) * 50
  center =
    square + 0.5 + vec2(sin(phase + time * 0.9), sin(random(seed + 1) * 50 + time * 0.7)) * 0.3
  twinkle = saturate(sin(phase * 3 + time * 1.1)) * saturate(depth - random(seed + 2))
  smoothstep(0.2, 0.03, (point / 1.5 - center).length()) * twinkle * 1.3
}

// A reservoir dims as it's drained, and leaves its outline behind.
fn Ground.reservoir_at(self, point: Vec2, pixel: F32, time: F32) -> Rgb {
  (pool, stock) = (@shape.sample(point / maze.size).g, @supply.sample(point / maze.size).g)
  drift = vec2(0.2, 0.13) * time
  swell = noise(point * 0.22 + drift) + noise(point.rotate(direction(1)) * 0.37 - drift)
  inside = smoothstep(0.2 - pixel, 0.2 + pixel, pool)
  outline = exp(-abs(pool - 0.2) * 4)
  reservoir_light * (inside * stock * (0.4 + swell * swell * 0.3) + outline * 0.45)
}

// A wall's beveled edge catches a light from the top left, and the glow of any cells that pass.
fn Ground.wall_at(self, point: Vec2, clearance: F32, glow: Rgb) -> Rgb {
  facing = @clearance_at(point - vec2(0.4, 0.5)) - clearance
  bevel = exp(min(clearance, 0) * 3.2)
  grain = noise(point * 0.11) * 0.3 + noise(point * 2.3) * 0.12
  wall_color * (0.8 + grain)
    + wall_light * (bevel * max(0.55 + facing * 0.7, 0))
    + glow * (0.16 + bevel * 0.9)
}
