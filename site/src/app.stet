// The page: it steps the dish 60 times a second, and draws it on each frame.
import browser
import gpu
import graphics
import shading { direction, sqrt }
import ./mazes/warren
import ./picture/ground { Ground }
import ./picture/picture
import ./rules/place { Place }

const step_seconds = 1.0 / 60.0

var screen: HTMLCanvasElement? = none
var has_gpu: Bool? = none

// A browser may take its GPU away, as after a long sleep, and then have none for a while.
task find_gpu {
  loop {
    @has_gpu = await gpu.start()
    if @has_gpu == true {
      await gpu.lost()
      @has_gpu = none
    }

    await sleep(2s)
  }
}

task play {
  run while @has_gpu == true and @screen is some(canvas)

  (maze, ground) = (warren.build(3), Ground())
  var dish = maze.fill(1)
  for k in 0..6000 {
    dish.add_cell(Place.near(maze.start + direction(F32(k) * 2.4) * (sqrt(F32(k) / 6000) * 5)))
  }

  var last_frame = await Window.next_frame(), unspent = step_seconds / 4.0
  loop {
    now = await Window.next_frame()

    // Steps are all the same length. A hidden tab gets no frames, so the gap is limited.
    unspent = min(unspent + (now - last_frame) / 1000.0, 4.25 * step_seconds)
    last_frame = now
    while unspent >= step_seconds {
      dish.step()
      unspent -= step_seconds
    }

    graphics.resize_to_display(canvas)
    picture.draw(canvas, ground, maze, dish, F32(now / 1000.0))
  }
}

view Page() {
  <main>
    <canvas
      role="img"
      aria-label="Cells crawling through a maze"
      on.mount={@screen = element}
    ></canvas>
    if @has_gpu == false { <p>"This page needs WebGPU."</p> }
  </main>
}
