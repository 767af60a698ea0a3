// Keeps the labels on the dish from being covered. Lengths are in pixels.
import page { Rect }

// This is the same as the style sheet's.
const margin = 4.0

// How far to move each label down, or up, so that it's clear of the notices and of the labels
// before it. It's moved as little as will do, and not at all if the dish has no room for it.
pub fn shifts(labels: [Rect], notices: [Rect], dish: Rect) -> List<F64> {
  var taken: List<Rect> = notices, found = List<F64>()
  for label in labels {
    beside = taken.flat_map(other => {
      [other.y - label.height - label.y - 1, other.y + other.height - label.y + 1]
    })

    choices = beside.map(shift => shift.round()).filter(shift => {
      dish.y + margin <= label.y + shift <= dish.y + dish.height - margin - label.height
    })

    shift = ([0.0][..] + choices)
        .filter(choice => not taken.any(other => other.overlaps(moved(label, choice))))
        .min_by(choice => choice.abs())
      else 0
    taken.push(moved(label, shift))
    found.push(shift)
  }

  found
}

pub fn moved(box: Rect, down: F64) -> Rect { Rect { ..box, y: box.y + down } }

const phone = Rect { x: 0, y: 0, width: 260, height: 420 }

fn label_at(x: F64, y: F64) -> Rect { Rect { x, y, width: 60, height: 14 } }

expect shifts([label_at(10, 100), label_at(80, 100)], [], phone) == [0, 0]
expect shifts([label_at(10, 100), label_at(40, 104), label_at(20, 101)], [], phone) == [0, 11, -16]
expect shifts([label_at(10, 4), label_at(40, 4)], [], phone) == [0, 15]
expect shifts([label_at(10, 20)], [Rect { x: 4, y: 16, width: 252, height: 50 }], phone) == [47]
expect shifts([label_at(10, 20)], [phone], phone) == [0]
