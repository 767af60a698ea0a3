// The dead ends' labels and the start's mark, and where each of them stands on the dish. Each is
// pinned over its point, moved in from the rim, and then moved up or down until nothing covers it.
// Lengths are in pixels.
import browser
import page { Rect }
import shading { Vec2 }
import ../lab
import ./pin { Pin }

// How far all that's written on the dish keeps from its rim.
pub const margin = 4.0

const start_name = "start"

fn label_name(position: Size) -> Text { "label-{position}" }

// The start is only marked until there are cells, and only then can there be labels.
live is_start_marked = lab.report.fates.cell_count() == 0

// How far each has been moved down, by its name.
var shifts = Map<Text, F64>()

pub view Labels(is_dish_drawn: Bool) {
  task keep_uncovered {
    run while is_dish_drawn

    loop {
      _ = await Window.next_frame()
      measure()
    }
  }

  for k, label in lab.report.labels key k {
    <Placed name={label_name(k)} at={label.at} class="label" class.spared={label.fooled == 0}>
      <b>{label.fooled.with_commas()}</b>
      " fooled"
    </Placed>
  }
  if @is_start_marked {
    <Placed name={start_name} at={lab.report.start} class="start">"Start"</Placed>
  }
}

// The browser does the moving in from the rim, so that it's right in the very first frame. A pin is
// `--left` and `--top` from the dish's corner, and is centered there unless that would take it past
// the margin. A percentage is of its own size.
view Placed(name: Text, at: Vec2, children: view(), ...Pin) {
  <Pin
    id="placed-{name}"
    at={at}
    style.--to-left="calc({margin}px - var(--left))"
    style.--to-top="calc({margin}px - var(--top))"
    style.--to-right="calc(var(--width) - {margin}px - var(--left) - 100%)"
    style.--to-bottom="calc(var(--height) - {margin}px - var(--top) - 100%)"
    style.translate="clamp(var(--to-left), -50%, var(--to-right)) clamp(var(--to-top), -50%, var(--to-bottom))"
    style.transform="translateY({shift_of(name)}px)"
    ...
  >
    children()
  </Pin>
}

fn shift_of(name: Str) -> F64 { @shifts.get(name) else 0 }

// Their sizes depend on the window and the font, so they're measured as they were last drawn.
fn measure() {
  var names = List.filled_by(lab.report.labels.size, k => label_name(k))
  if @is_start_marked { names.push(start_name) }

  var boxes = List<Rect>()
  for name in names {
    boxes.push(moved(page.rect("#placed-{name}") else return, -shift_of(name)))
  }

  notices = ["#dish-keys", "#dish-notice"].filter_map(id => page.rect(id))
  var found = Map<Text, F64>()
  for k, shift in shifts_for(boxes, notices, page.rect("#dish") else return) {
    found[names[k]] = shift
  }

  @shifts = found
}

// How far to move each label down, or up, so that it's clear of the notices and of the labels
// before it. It's moved as little as will do, and not at all if the dish has no room for it.
fn shifts_for(labels: [Rect], notices: [Rect], dish: Rect) -> List<F64> {
  var taken: List<Rect> = notices, found = List<F64>()
  for label in labels {
    beside = taken.flat_map(other => {
      [other.y - label.height - label.y - 1, other.y + other.height - label.y + 1]
    })

    choices = beside.map(shift => shift.round()).filter(shift => {
      dish.y + margin <= label.y + shift <= dish.y + dish.height - margin - label.height
    })

    shift = ([0.0][..] + choices)
        .filter(choice => not taken.any(other => other.overlaps(moved(label, choice))))
        .min_by(choice => choice.abs())
      else 0
    taken.push(moved(label, shift))
    found.push(shift)
  }

  found
}

fn moved(box: Rect, down: F64) -> Rect { Rect { ..box, y: box.y + down } }

const phone = Rect { x: 0, y: 0, width: 260, height: 420 }

fn label_at(x: F64, y: F64) -> Rect { Rect { x, y, width: 60, height: 14 } }

expect shifts_for([label_at(10, 100), label_at(80, 100)], [], phone) == [0, 0]

expect shifts_for([label_at(10, 100), label_at(40, 104), label_at(20, 101)], [], phone)
  == [0, 11, -16]

expect shifts_for([label_at(10, 4), label_at(40, 4)], [], phone) == [0, 15]
expect shifts_for([label_at(10, 20)], [Rect { x: 4, y: 16, width: 252, height: 50 }], phone) == [47]
expect shifts_for([label_at(10, 20)], [phone], phone) == [0]
