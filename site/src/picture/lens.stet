// Which part of the dish a canvas shows.
import shading { Camera2d, Quad, Vec2, vec2 }
import ../mazes/maze

const close_up_tiles: F32 = 9

// `pixel` is the width of one of the canvas's pixels, in tiles. On a canvas that's taller than it's
// wide, the dish `is_upright`, and its rows run down the screen. A close-up dims the crowd, so
// that one cell stands out.
pub data Lens { camera: Camera2d, pixel: F32, is_upright: Bool, crowd_brightness: F32 = 1 }

// The whole dish, on a canvas of this size.
pub fn Lens.whole(width: F32, height: F32) -> Lens {
  is_upright = height > width
  size = if is_upright { vec2(maze.size.y, maze.size.x) } else { maze.size }
  Lens { camera: Camera2d { top_left: Vec2.zero(), size }, pixel: size.x / width, is_upright }
}

// A few tiles around one point. `is_upright` should be the same as for the whole dish.
pub fn Lens.close_up(center: Vec2, width: F32, height: F32, is_upright: Bool) -> Lens {
  pixel = close_up_tiles / max(width, height)
  size = vec2(width, height) * pixel
  middle = if is_upright { vec2(center.y, center.x) } else { center }
  Lens {
    camera: Camera2d { top_left: middle - size / 2, size },
    pixel,
    is_upright,
    crowd_brightness: 0.2,
  }
}

// Turns the dish's coordinates into the camera's, or the camera's into the dish's.
pub fn Lens.turn(self, point: Vec2) -> Vec2 {
  if @is_upright { vec2(point.y, point.x) } else { point }
}

// The point of the dish that's shown at `uv`, which runs from (0, 0) to (1, 1) across the canvas.
pub fn Lens.point_at(self, uv: Vec2) -> Vec2 { @turn(@camera.top_left + uv * @camera.size) }

// A square on the dish, whose own x axis points along `heading`.
pub fn Lens.square(self, center: Vec2, heading: Vec2, radius: F32) -> Quad {
  across = heading * radius
  Quad { center: @turn(center), across: @turn(across), down: @turn(across.perpendicular()) }
}

expect Lens.whole(832, 512).point_at(vec2(0.25, 0.5)) == vec2(52, 64)
expect Lens.whole(512, 832).point_at(vec2(0.25, 0.5)) == vec2(104, 32)
