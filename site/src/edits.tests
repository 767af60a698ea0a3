// Random things to do to an experiment, for the tests that try a rule on any drawing.
import shading { Vec2, direction, vec2 }
import ./bench
import ./experiment { Experiment }
import ./history { History }
import ./mazes/maze { Stroke, disk }
import ./rules/dice { Dice }
import ./tools { Tool }

// The places run a little past the dish, as a drag can.
pub data Point { x: u8, y: u8 }
pub type Edit = wall(Point, Point) | dig(Point, Point) | reservoir(Point) | cells(Point) | wait

pub fn Point.on_dish(self) -> Vec2 { vec2(F32(@x) * 0.9 - 10, F32(@y) * 0.6 - 10) }

fn Point.place(self) -> (F32, F32) { (@on_dish().x, @on_dish().y) }

pub fn Point.near(at: Vec2) -> Point {
  Point {
    x: u8(((at.x + 10) / 0.9).to_int_clamped(0, 255)),
    y: u8(((at.y + 10) / 0.6).to_int_clamped(0, 255)),
  }
}

// Strokes come from a seed, since generated points would gather in one corner, where there's only
// rock. Each starts at a cell, and half of them are walls.
pub fn random_stroke(among: Experiment, edit dice: Dice) -> Edit {
  at = among.dish.cells[dice.below(among.dish.cells.size)].place.point()
  span = direction(dice.roll() * 6.3) * (dice.roll() * 25)
  (from, to) = (Point.near(at - span), Point.near(at + span))
  match dice.below(6) {
    0 => :reservoir(from)
    1 | 2 => :dig(from, to)
    else => :wall(from, to)
  }
}

pub fn apply(edit experiment: Experiment, change: Edit) {
  match change {
    :wall(from, to) =>
      experiment.build_wall(Stroke { from: from.on_dish(), to: to.on_dish(), radius: 1.8 })
    :dig(from, to) => experiment.dig(Stroke { from: from.on_dish(), to: to.on_dish(), radius: 4 })
    :reservoir(at) => experiment.pour_reservoir(disk(at.on_dish(), 5))
    :cells(at) => experiment.drop_cells(at.on_dish(), 100)
    :wait => experiment.step()
  }
}

// Makes a stroke with the page's tool for it, so that it can be undone.
pub fn apply_noted(edit experiment: Experiment, edit history: History, stroke: Edit) {
  (tool, ends): (Tool, List<Point>) = match stroke {
    :wall(from, to) => (:wall, [from, to])
    :dig(from, to) => (:dig, [from, to])
    :reservoir(at) => (:reservoir, [at])
    else => panic("not a stroke")
  }

  bench.draw_noted(edit experiment, edit history, tool, ends.map(end => end.place()))
}
