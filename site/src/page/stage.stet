// The picture of the dish, with the labels that lie over it.
import browser
import gpu
import graphics
import page
import shading { Vec2, vec2 }
import ../lab
import ../rules/grid { columns, rows }
import ../picture/lens { Lens }
import ../picture/picture { Picture }
import ./labels { Labels }
import ./magnifier
import ./pin { Pin }
import ./steering

// A shader's sines lose their precision as the time grows, so it starts over now and then.
const seconds_in_an_hour = 3600.0

var screen: HTMLCanvasElement? = none
var has_gpu: Bool? = none

// A browser may take its GPU away, as after a long sleep, and then have none for a while. The
// experiment is kept on the CPU, so it carries on from where it was.
task find_gpu {
  loop {
    @has_gpu = await gpu.start()
    if @has_gpu == true {
      await gpu.lost()
      @has_gpu = none
    }

    await sleep(2s)
  }
}

task play {
  run while @has_gpu == true and @screen is some(canvas)

  var picture = Picture()
  var last_frame = await Window.next_frame()
  loop {
    now = await Window.next_frame()
    lab.advance((now - last_frame) / 1000.0)
    last_frame = now
    picture.update(lab.experiment)
    draw(picture, canvas, F32(now / 1000.0 % seconds_in_an_hour))
  }
}

fn draw(picture: Picture, canvas: HTMLCanvasElement, time: F32) {
  graphics.resize_to_display(canvas)
  whole = Lens.whole(F32(canvas.width), F32(canvas.height))
  picture.draw(canvas, whole, time)

  inset = magnifier.screen else return
  graphics.resize_to_display(inset)
  center = picture.followed?.at else lab.report.start
  close_up = Lens.close_up(center, F32(inset.width), F32(inset.height), whole.is_upright)
  picture.draw(inset, close_up, time)
}

fn point_under(event: PointerEvent) -> Vec2 {
  size = vec2(F32(max(event.width, 1.0)), F32(max(event.height, 1.0)))
  Lens.whole(size.x, size.y).point_at(vec2(F32(event.x), F32(event.y)) / size)
}

fn steer(event: KeyEvent) {
  box = page.rect("#dish") else panic("the dish has the focus")
  steering.key_down(event, Lens.whole(F32(box.width), F32(box.height)))
}

pub view Stage() {
  var hover: Vec2? = none
  live brush = if steering.aim is none { @hover } else { steering.aim }

  <div class="stage">
    <div class="dish" style.--margin="{labels.margin}px">
      <canvas
        id="dish"
        role="application"
        tabindex="0"
        aria-describedby="dish-keys"
        aria-label="A maze that glows blue with attractant, and the cells that eat their way through it"
        on.mount={@screen = element}
        on.pointerdown={if event.button == 0 { lab.press(event.id, point_under(event)) }}
        on.pointermove={
          steering.stop()
          @hover = point_under(event)
          lab.drag(event.id, point_under(event))
        }
        on.pointerup={lab.let_go(event.id)}
        on.pointercancel={lab.let_go(event.id)}
        on.pointerleave={@hover = none}
        on.keydown={steer(event)}
        on.keyup={steering.key_up(event)}
        on.blur={steering.stop()}
      ></canvas>
      <Hatching/>
      <Labels is_dish_drawn={@has_gpu == true}/>
      if @brush is some(at) {
        <Pin at={at} class="brush" style.--reach="{lab.tool.radius}">""</Pin>
      }
      <p id="dish-keys" class="notice">"Arrow keys move the tool. Hold Space to use it."</p>
      if @has_gpu == false {
        <p class="notice">"This page needs a browser that has WebGPU."</p>
      } else if not lab.report.has_way_out {
        <p id="dish-notice" class="notice" role="status">
          "No reservoir can be reached from the start."
        </p>
      }
    </div>
  </div>
}

// Hatches the dead ends that have labels. An outline would look like a wall across the door, and a
// tint like attractant.
view Hatching() {
  live path = lab.report.hatching.path()

  <svg class="hatching" viewBox="0 0 {columns} {rows}" aria-hidden="true">
    <pattern
      id="hatching"
      width="2"
      height="2"
      patternUnits="userSpaceOnUse"
      patternTransform="rotate(45)"
    >
      <rect width="0.25" height="2"/>
    </pattern>
    <path d={@path}/>
  </svg>
}
