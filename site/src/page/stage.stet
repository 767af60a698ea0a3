// The picture of the dish, with the labels that lie over it.
import browser
import gpu
import graphics
import page
import shading { Vec2, vec2 }
import ../lab
import ../rules/grid { columns, rows }
import ../picture/lens { Lens }
import ../picture/picture { Picture }
import ./magnifier
import ./spacing
import ./steering

// A shader's sines lose their precision as the time grows, so it starts over now and then.
const seconds_in_an_hour = 3600.0

var screen: HTMLCanvasElement? = none
var has_gpu: Bool? = none

// How many pixels each label has been moved down, to keep it from being covered.
var shifts = List<F64>()

// A browser may take its GPU away, as after a long sleep, and then have none for a while. The
// experiment is kept on the CPU, so it carries on from where it was.
task find_gpu {
  loop {
    @has_gpu = await gpu.start()
    if @has_gpu == true {
      await gpu.lost()
      @has_gpu = none
    }

    await sleep(2s)
  }
}

task play {
  run while @has_gpu == true and @screen is some(canvas)

  var picture = Picture()
  var last_frame = await Window.next_frame()
  loop {
    now = await Window.next_frame()
    space_the_labels()
    lab.advance((now - last_frame) / 1000.0)
    last_frame = now
    picture.update(lab.experiment)
    draw(picture, canvas, F32(now / 1000.0 % seconds_in_an_hour))
  }
}

fn draw(picture: Picture, canvas: HTMLCanvasElement, time: F32) {
  graphics.resize_to_display(canvas)
  whole = Lens.whole(F32(canvas.width), F32(canvas.height))
  picture.draw(canvas, whole, time)

  inset = magnifier.screen else return
  graphics.resize_to_display(inset)
  center = picture.followed?.at else lab.report.start
  close_up = Lens.close_up(center, F32(inset.width), F32(inset.height), whole.is_upright)
  picture.draw(inset, close_up, time)
}

// Their sizes depend on the window and the font, so they're measured as they were last drawn.
fn space_the_labels() {
  var labels = List<page.Rect>()
  while page.rect("#label-{labels.size}") is some(box) {
    labels.push(spacing.moved(box, -shift_of(labels.size)))
  }

  notices = ["#dish-keys", "#dish-notice"].filter_map(id => page.rect(id))
  @shifts = spacing.shifts(labels, notices, page.rect("#dish") else return)
}

fn shift_of(label: Size) -> F64 { @shifts.get(label) else 0 }

fn point_under(event: PointerEvent) -> Vec2 {
  size = vec2(F32(max(event.width, 1.0)), F32(max(event.height, 1.0)))
  Lens.whole(size.x, size.y).point_at(vec2(F32(event.x), F32(event.y)) / size)
}

fn steer(event: KeyEvent) {
  box = page.rect("#dish") else panic("the dish has the focus")
  steering.key_down(event, Lens.whole(F32(box.width), F32(box.height)))
}

pub view Stage() {
  var hover: Vec2? = none
  live brush = if steering.aim is none { @hover } else { steering.aim }

  <div class="stage">
    <div class="dish">
      <canvas
        id="dish"
        role="application"
        tabindex="0"
        aria-describedby="dish-keys"
        aria-label="A maze that glows blue with attractant, and the cells that eat their way through it"
        on.mount={@screen = element}
        on.pointerdown={if event.button == 0 { lab.press(event.id, point_under(event)) }}
        on.pointermove={
          steering.stop()
          @hover = point_under(event)
          lab.drag(event.id, point_under(event))
        }
        on.pointerup={lab.let_go(event.id)}
        on.pointercancel={lab.let_go(event.id)}
        on.pointerleave={@hover = none}
        on.keydown={steer(event)}
        on.keyup={steering.key_up(event)}
        on.blur={steering.stop()}
      ></canvas>
      <Hatching/>
      for k, label in lab.report.labels key k {
        <Pin
          at={label.at}
          id="label-{k}"
          class="label"
          class.spared={label.fooled == 0}
          style.--shift="{shift_of(k)}"
        >
          <b>{label.fooled.with_commas()}</b>
          " fooled"
        </Pin>
      }
      // Until there are cells, this is the only label.
      if lab.report.fates.cell_count() == 0 {
        <Pin at={lab.report.start} id="label-0" class="start" style.--shift="{shift_of(0)}">
          "Start"
        </Pin>
      }
      if @brush is some(at) {
        <Pin at={at} class="brush" style.--reach="{lab.tool.radius}">""</Pin>
      }
      <p id="dish-keys" class="notice">"Arrow keys move the tool. Hold Space to use it."</p>
      if @has_gpu == false {
        <p class="notice">"This page needs a browser that has WebGPU."</p>
      } else if not lab.report.has_way_out {
        <p id="dish-notice" class="notice" role="status">
          "No reservoir can be reached from the start."
        </p>
      }
    </div>
  </div>
}

// Hatches the dead ends that have labels. An outline would look like a wall across the door, and a
// tint like attractant.
view Hatching() {
  live path = lab.report.hatching.path()

  <svg class="hatching" viewBox="0 0 {columns} {rows}" aria-hidden="true">
    <pattern
      id="hatching"
      width="2"
      height="2"
      patternUnits="userSpaceOnUse"
      patternTransform="rotate(45)"
    >
      <rect width="0.25" height="2"/>
    </pattern>
    <path d={@path}/>
  </svg>
}

// Something that's pinned over a point of the dish.
view Pin(at: Vec2, children: view(), ...span) {
  <span class="pin" style.--x="{at.x}" style.--y="{at.y}" ...>children()</span>
}
