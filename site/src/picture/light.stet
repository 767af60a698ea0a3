// The light that the cells leave on the dish: a glow around each crowd, and a long exposure of the
// paths that some of them took.
import gpu
import graphics { Extent, Sampler, Texture }
import shading { Camera2d, Quad, Rgb, Vec2, gray, rgb, smoothstep, transparent }
import ../mazes/maze
import ../rules/grid { columns, rows }
import ./crowd { Speck }

const whole_dish = Camera2d { top_left: Vec2.zero(), size: maze.size }
const glow_radius: F32 = 6

// If every cell left a trail, they would merge into an even haze.
const cells_for_each_trail = 30
const trail_pixels_in_a_tile = 8

// The share of a trail's light that's left after each step.
const trail_fade: F32 = 0.9985

// A dim green or orange would look muddy, so trails are cooler than the cells that leave them.
const trail_tint = rgb(0.6, 0.8, 5)

// Each piece of a trail is a straight line, which is only true to a cell's path for a few steps.
pub type Exposure = Int where 1 <= it <= 10

pub type Light { glow: Texture, trails: Texture }

pub fn Light.new() -> Light {
  Light {
    glow: dark_texture(columns, rows),
    trails: dark_texture(columns * trail_pixels_in_a_tile, rows * trail_pixels_in_a_tile),
  }
}

fn dark_texture(width: Extent, height: Extent) -> Texture {
  sampler = Sampler { repeats: false, mipmaps: false }
  graphics.create_texture_by_drawing(width, height, transparent, (edit _) => {}, sampler: sampler)
}

pub fn Light.shine(self, specks: gpu.Buffer<Speck>) {
  @glow.redraw(transparent, (edit pass) => {
    pass.camera = whole_dish
    pass.draw_quads(
      specks,
      :add,
      speck => Quad.square(speck.at, glow_radius),
      (pixel, speck) => {
        nearness = smoothstep(0.5, 0, (pixel.uv - 0.5).length())
        speck.color.rgb().with_alpha(nearness * nearness * (0.001 + speck.arousal * 0.008))
      },
    )
  })
}

// Draws the trails on by the steps that have passed since the last frame.
pub fn Light.expose(self, specks: [Speck], steps: Exposure) {
  traced = List.filled_by(specks.size / cells_for_each_trail, k => specks[k * cells_for_each_trail])
  @trails.redraw(none, (edit pass) => {
    pass.camera = whole_dish
    pass.fill_with_alpha(:multiply, _ => gray(trail_fade.pow(F32(steps))).opaque())
    pass.draw_quads(
      gpu.Buffer.of(traced),
      :add,
      speck => Quad.stroke(speck.at - speck.stride * F32(steps), speck.at, 0.13),
      (pixel, speck) => {
        across = smoothstep(0.5, 0.1, (pixel.uv.y - 0.5).abs())
        (speck.color.rgb() * trail_tint).with_alpha(across * speck.arousal * 0.035)
      },
    )
  })
}

pub fn Light.clear_trails(self) {
  @trails.redraw(transparent, (edit _) => {})
}

// Both level off, so that a dense crowd doesn't dazzle and a busy passage doesn't fill in.
pub fn Light.glow_at(self, point: Vec2) -> Rgb {
  softened(@glow.sample(point / maze.size).rgb(), 0.7)
}

pub fn Light.trails_at(self, point: Vec2) -> Rgb {
  softened(@trails.sample(point / maze.size).rgb(), 0.16)
}

fn softened(light: Rgb, limit: F32) -> Rgb { light / (1 + max(light.r, light.g) / limit) }
