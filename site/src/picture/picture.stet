// Draws the dish as a fluorescence microscope would show it.
import browser
import gpu
import graphics { Frame, RenderPass }
import shading { black, exp, gray, transparent }
import ../experiment { Experiment }
import ./crowd { Speck }
import ./ground { Ground }
import ./lens { Lens }
import ./light { Exposure, Light }

// All that the GPU holds. `followed` is the cell that has a ring, and `steps` is how far the
// experiment had got when it was last seen.
pub type Picture {
  ground: Ground,
  light: Light,
  specks: gpu.Buffer<Speck>,
  pub readonly followed: Speck? = none,
  steps: Size = 0,
}

pub fn Picture.new() -> Picture {
  Picture { ground: Ground(), light: Light(), specks: gpu.Buffer.of(List<Speck>()) }
}

pub fn Picture.update(edit self, experiment: Experiment) {
  specks = crowd.specks_of(experiment)
  @specks = gpu.Buffer.of(specks)
  @followed = specks.get(experiment.spotlight.position)
  @ground.update(experiment.maze, experiment.dish.attractant)
  @light.shine(@specks)

  // The clock only goes back when a new experiment begins.
  if experiment.steps < @steps { @light.clear_trails() }

  // A frame has just a few steps. There's only a longer gap when a new picture joins a run.
  if Exposure.of(experiment.steps - @steps) is some(steps) { @light.expose(specks, steps) }
  @steps = experiment.steps
}

// `time` is in seconds, and only moves the ripples.
pub fn Picture.draw(self, canvas: HTMLCanvasElement, lens: Lens, time: F32) {
  var frame = Frame.new(canvas)
  scene = frame.render_to_texture(frame.width, frame.height, transparent, (edit pass) => {
    pass.camera = lens.camera
    pass.fill(pixel => @ground.color_at(lens.point_at(pixel.uv), @light, lens, time))
    draw_cells(edit pass, @specks, lens, lens.crowd_brightness, time)
    if @followed is some(speck) { draw_followed(edit pass, speck, lens, time) }
  })

  // Bright colors fade gently toward white, as they do on film.
  frame.render_to_screen(black, (edit pass) => {
    pass.fill(pixel => pixel.sample(scene, pixel.uv).rgb().map(amount => 1 - exp(-1.25 * amount)))
  })
}

fn draw_cells(
  edit pass: RenderPass,
  specks: gpu.Buffer<Speck>,
  lens: Lens,
  brightness: F32,
  time: F32,
) {
  tint = gray(brightness).with_alpha(min(2 * brightness, 1))
  pass.draw_quads(
    specks,
    :premultiplied,
    speck => speck.quad(lens),
    (pixel, speck) => speck.body_at(pixel.uv, lens.pixel, time) * tint,
  )
}

fn draw_followed(edit pass: RenderPass, followed: Speck, lens: Lens, time: F32) {
  alone = gpu.Buffer.of([followed])
  pass.draw_quads(
    alone,
    :premultiplied,
    speck => speck.ring_quad(lens),
    (pixel, _) => crowd.ring_at(pixel.uv, lens.pixel),
  )
  draw_cells(edit pass, alone, lens, 1.8, time)
}
