// Which cell is under the magnifier, and what it feels.
import shading { Vec2 }
import ../rules/dish { Dish }
import ./census { Census }

// `position` is the cell's place in the dish's list. `is_chosen` says that a person picked it.
pub data Spotlight { position: Size = 0, is_chosen: Bool = false }

pub fn Spotlight.nearest_to(point: Vec2, dish: Dish) -> Spotlight {
  positions = List.filled_by(dish.cells.size, i => i)
  nearest = positions.min_by(i => (dish.cells[i].place.point() - point).length())
  Spotlight { position: nearest else 0, is_chosen: nearest is not none }
}

// Unless a person picked the cell, this leaves one that has stopped climbing for one at the head of
// a front, where the attractant is richest.
pub fn Spotlight.keep_with_the_front(edit self, dish: Dish, census: Census) {
  climbers = List
    .filled_by(dish.cells.size, i => i)
    .filter(i => census.fate_of(i, dish.cells[i]) is :climbing)
  if @is_chosen or climbers.has(@position) { return }
  leader = climbers.max_by(i => dish.attractant.levels[dish.cells[i].place.tile()])
  @position = leader else @position
}

// The units of attractant at a cell's front and back edges.
pub data Reading { front: Int, back: Int }

pub fn Spotlight.reading(self, watched: Dish) -> Reading? {
  cell = try watched.cells.get(@position)
  touch = dish.touch_at(cell.place.tile(), watched.attractant, watched.walls)
  Reading {
    front: touch.level_toward(cell.mind.heading).round().to_int_clamped(),
    back: touch.level_toward(-cell.mind.heading).round().to_int_clamped(),
  }
}
