// Draws the dish as a fluorescence microscope would show it.
import browser
import gpu
import graphics { Frame }
import shading { black }
import ../mazes/maze { Maze }
import ../rules/dish { Dish }
import ./crowd { Speck }
import ./ground { Ground }
import ./lens { Lens }

pub fn draw(canvas: HTMLCanvasElement, ground: Ground, maze: Maze, dish: Dish, time: F32) {
  frame = Frame.new(canvas)
  lens = Lens.whole(F32(frame.width), F32(frame.height))
  ground.update(maze, dish.attractant)
  frame.render_to_screen(black, (edit pass) => {
    pass.camera = lens.camera
    pass.fill(pixel => ground.color_at(lens.point_at(pixel.uv), lens.pixel, time))
    pass.draw_quads(
      gpu.Buffer.of(dish.cells.map(Speck.of)),
      :add,
      speck => lens.square(speck.at, speck.heading, crowd.radius),
      (pixel, speck) => speck.color_at(pixel.uv),
    )
  })
}
