// A close view of one cell, with what it feels at its front and back.
import browser
import ../lab
import ../survey/spotlight { Reading }

pub var screen: HTMLCanvasElement? = none

fn caption_for(reading: Reading) -> Str {
  if reading.front == 0 and reading.back == 0 { return "There's nothing left here to follow." }
  if reading.front == reading.back { return "Both edges feel the same, so it wanders." }
  if reading.front > reading.back { "There's more in front." } else { "There's more behind." }
}

pub view Magnifier() {
  <section class="magnifier">
    <h2>"One cell, up close"</h2>
    <canvas
      id="magnifier"
      role="img"
      aria-label="A magnified view of the cell that has a ring around it"
      on.mount={@screen = element}
    ></canvas>
    if lab.report.reading is some(reading) {
      <dl>
        <div><dt>"Back edge"</dt><dd>{reading.back.with_commas()}</dd></div>
        <div><dt>"Front edge"</dt><dd>{reading.front.with_commas()}</dd></div>
      </dl>
      <p>{caption_for(reading)}</p>
    } else {
      <p>"No cells have been released yet."</p>
    }
  </section>
}
