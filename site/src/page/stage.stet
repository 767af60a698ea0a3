// The picture of the dish, with the labels that lie over it.
import browser
import gpu
import graphics
import ../lab
import ../mazes/maze
import ../picture/lens { Lens }
import ../picture/picture { Picture }
import ../report { Verdict }

var screen: HTMLCanvasElement? = none
var has_gpu: Bool? = none

// A browser may take its GPU away, as after a long sleep, and then have none for a while. The
// experiment is kept on the CPU, so it carries on from where it was.
task find_gpu {
  loop {
    @has_gpu = await gpu.start()
    if @has_gpu == true {
      await gpu.lost()
      @has_gpu = none
    }

    await sleep(2s)
  }
}

task play {
  run while @has_gpu == true and @screen is some(canvas)

  var picture = Picture()
  var last_frame = await Window.next_frame()
  loop {
    now = await Window.next_frame()
    lab.advance((now - last_frame) / 1000.0)
    last_frame = now
    graphics.resize_to_display(canvas)
    picture.update(lab.experiment)
    picture.draw(canvas, Lens.whole(F32(canvas.width), F32(canvas.height)), F32(now / 1000.0))
  }
}

pub view Stage() {
  <div class="stage">
    <div class="dish">
      <canvas
        id="dish"
        role="img"
        aria-label="A maze that glows blue with attractant, and the cells that eat their way through it"
        on.mount={@screen = element}
      ></canvas>
      for k, verdict in lab.report.verdicts key k { <Label verdict={verdict}/> }
      if @has_gpu == false {
        <p class="notice">"This page needs a browser that has WebGPU."</p>
      }
    </div>
  </div>
}

view Label(verdict: Verdict) {
  <span
    class="verdict"
    class.spared={verdict.fooled == 0}
    style.--x="{verdict.at.x * 100 / maze.size.x}%"
    style.--y="{verdict.at.y * 100 / maze.size.y}%"
  >
    <b>{verdict.fooled.with_commas()}</b>
    " fooled"
  </span>
}
