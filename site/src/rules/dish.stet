// The whole experiment: walls, attractant and cells, and one step of their time.
import ./attractant { Attractant, Level, full }
import ./dice { Dice }
import ./grid { Side, Tile }
import ./mind { Mind, Touch }
import ./place { Place, grains }
import ./walls { Walls }

// How many times the attractant seeps in each step. The faster it spreads, the farther ahead a
// crowd can sense.
const seeps_in_a_step = 4

// The most that a cell eats in a step, and the level at which it eats half as much.
const appetite = 3200
const half_appetite = full / 2

pub data Cell { place: Place, mind: Mind }

pub type Dish {
  pub readonly walls: Walls,
  pub readonly attractant: Attractant,
  pub readonly cells: List<Cell> = [],
  dice: Dice,
}
  // No cell is ever inside a wall.
  claim every cell in @cells { @walls.is_open(cell.place.tile()) }

// A maze that's filled evenly, with no cells in it yet.
pub fn Dish.new(take walls: Walls, seed: u32) -> Dish {
  claim every tile: Tile {
    result.attractant.levels[tile] == (if result.walls.is_open(tile) { full } else { 0 })
  }

  Dish { attractant: Attractant.fill(walls), walls, dice: Dice { state: seed } }
}

// Sets a cell down, facing any way, unless the place is in a wall.
pub fn Dish.add_cell(edit self, place: Place) {
  if not @walls.is_open(place.tile()) { return }
  @cells.push(Cell { place, mind: Mind(edit @dice) })
}

pub fn Dish.fill_reservoir(edit self, tile: Tile) { @attractant.fill_reservoir(tile) }

pub fn Dish.dig(edit self, tile: Tile) {
  claim @walls.is_open(tile) and @attractant == old @attractant and identical(@cells, old @cells)
  claim every other: Tile {
    other == tile or @walls.is_open(other) == (old @walls).is_open(other)
  }

  @walls.set(tile, false)
}

// Builds a wall, after nudging any cells there to one side. If they can't go that way, the tile
// stays open. Attractant isn't moved, so what's under a wall stays there until it's dug out.
pub fn Dish.build_wall(edit self, tile: Tile, escape: Side) {
  claim @attractant == old @attractant and @cells.size == old @cells.size
  claim every i, cell in @cells {
    cell.place.is_on_the_side_of((old @cells)[i].place, old @walls)
  }

  claim every other: Tile {
    other == tile or @walls.is_open(other) == (old @walls).is_open(other)
  }

  claim @walls.is_open(tile) == @cells.any(cell => cell.place.tile() == tile)

  for edit cell in @cells {
    if cell.place.tile() != tile { continue }
    cell.place = cell.place.moved(Int(escape.across) * grains, Int(escape.down) * grains, @walls)
  }

  if @cells.all(cell => cell.place.tile() != tile) { @walls.set(tile, true) }
}

pub fn Dish.step(edit self) {
  claim @walls == old @walls and @attractant.poured == old @attractant.poured

  // Attractant is only consumed where there's a cell.
  claim every tile: Tile {
    @attractant.eaten[tile] == (old @attractant.eaten)[tile]
      or (old @cells).any(cell => cell.place.tile() == tile)
  }

  // No attractant passes through a wall.
  claim every region: Set<Int> {
    if @walls.close_off(region) { @attractant.within(region) == old @attractant.within(region) }
  }

  // Nor does any cell, and none is lost.
  claim @cells.size == old @cells.size
  claim every i, cell in @cells { cell.place.is_on_the_side_of((old @cells)[i].place, @walls) }

  for cell in @cells {
    tile = cell.place.tile()
    @attractant.consume(tile, bite_of(@attractant.levels[tile]))
  }

  @attractant.top_up(@walls)
  for _ in 0..seeps_in_a_step { @attractant.seep(@walls) }
  for edit cell in @cells { cell.crawl(@attractant, @walls, @dice.roll() - 0.5) }
}

// Enzymes work more slowly as their food runs out. Rounding up lets the last unit be eaten.
fn bite_of(level: Level) -> Level { (appetite * level).ceil_div(level + half_appetite) }

fn Cell.crawl(edit self, attractant: Attractant, walls: Walls, whim: F32) {
  proved require walls.is_open(@place.tile())
  claim @place.is_on_the_side_of(old @place, walls)

  @mind.steer(touch_at(@place.tile(), attractant, walls), whim)
  stride = @mind.stride() * grains
  across = stride.x.to_int_clamped(-grains, grains)
  down = stride.y.to_int_clamped(-grains, grains)
  moved = @place.moved(across, down, walls)

  // A cell that bumps into a wall glances off it.
  if moved.x != @place.x + across { @mind.heading.x *= -1 }
  if moved.y != @place.y + down { @mind.heading.y *= -1 }
  @place = moved
}

// What a cell on this tile feels. An edge that's against a wall feels the same as the middle.
pub fn touch_at(tile: Tile, attractant: Attractant, walls: Walls) -> Touch {
  Touch {
    here: attractant.levels[tile],
    left: attractant.levels[walls.open_beside(tile, :left) else tile],
    right: attractant.levels[walls.open_beside(tile, :right) else tile],
    above: attractant.levels[walls.open_beside(tile, :above) else tile],
    below: attractant.levels[walls.open_beside(tile, :below) else tile],
  }
}

// Cells have no map. Take any two mazes that have the same walls right around a cell, and the same
// attractant on its own tile and the open ones next to it. However much they differ elsewhere, even
// just behind a wall, the cell turns and moves exactly alike in both.
pub proof fn steers_by_touch_alone(cell: Cell, one: Dish, other: Dish, whim: F32) {
  spec tile = cell.place.tile()

  require one.walls.is_open(tile)
  require every near: Tile {
    if grid.are_within_a_step(tile, near) { one.walls.is_open(near) == other.walls.is_open(near) }
  }

  require every near: Tile {
    if near == tile or (grid.are_neighbors(tile, near) and one.walls.is_open(near)) {
      one.attractant.levels[near] == other.attractant.levels[near]
    }
  }

  claim identical(after_crawling(cell, one, whim), after_crawling(cell, other, whim))
}

spec fn after_crawling(cell: Cell, dish: Dish, whim: F32) -> Cell {
  require dish.walls.is_open(cell.place.tile())

  var crawler = cell
  crawler.crawl(dish.attractant, dish.walls, whim)
  crawler
}
