// The whole experiment: walls, attractant and cells, and one step of their time.
import ./attractant { Attractant, Level, Order, full, reservoir_depth }
import ./conditions { Appetite, Conditions }
import ./dice { Dice }
import ./exits { Exits }
import ./grid { Side, Tile, tile_count }
import ./mind { Mind, Touch }
import ./place { Place, grains }
import ./walls { Walls }

// The level at which a cell eats half the most that it can.
const half_appetite = full / 2

pub data Cell { place: Place, mind: Mind }

// A tile that `is_capped` seals in what its reservoir holds, as a wall would, but can be crawled
// over.
pub type Dish {
  pub readonly walls: Walls,
  pub readonly attractant: Attractant,
  pub readonly cells: List<Cell> = [],
  pub readonly is_capped: List<Bool> = List.filled(tile_count, false),
  dice: Dice,
  order: Order = Order {},
} where is_capped.size == tile_count
  // No cell is ever inside a wall.
  claim every cell in @cells { @walls.is_open(cell.place.tile()) }

// Whether each cell of an earlier dish is still here, and on its own side of that dish's walls.
pub spec fn Dish.keeps_the_cells_of(self, earlier: Dish) -> Bool {
  @cells.size >= earlier.cells.size and every i, cell in earlier.cells {
    @cells[i].place.is_on_the_side_of(cell.place, earlier.walls)
  }
}

// Whether the total is what an earlier dish had, and so is that of each region that it walled off.
pub spec fn Dish.keeps_the_attractant_of(self, earlier: Dish) -> Bool {
  @attractant.poured == earlier.attractant.poured and every region: Set<Int> {
    if earlier.walls.close_off(region) {
      @attractant.within(region) == earlier.attractant.within(region)
    }
  }
}

// A maze that's filled evenly, with no cells in it yet.
pub fn Dish.new(take walls: Walls, seed: u32) -> Dish {
  claim result.walls == walls and result.cells.is_empty()
  claim result.attractant.stocks.sum() == 0 and result.attractant.eaten.sum() == 0
  claim every tile: Tile {
    result.attractant.levels[tile] == (if result.walls.is_open(tile) { full } else { 0 })
  }

  Dish { attractant: Attractant.fill(walls), walls, dice: Dice { state: seed } }
}

// Sets a cell down, facing any way, unless the place is in a wall.
pub fn Dish.add_cell(edit self, place: Place) {
  claim @walls == old @walls and @attractant == old @attractant
  claim @cells.size == old @cells.size + (if @walls.is_open(place.tile()) { 1 } else { 0 })
  claim every i, cell in old @cells { identical(@cells[i], cell) }

  // Which way it faces is left to the dice, so it's no better for the maze being there.
  claim every i in old @cells.size..@cells.size {
    identical(@cells[i], Cell { place, mind: next_mind(old @dice) })
  }

  if not @walls.is_open(place.tile()) { return }
  @cells.push(Cell { place, mind: Mind(edit @dice) })
}

spec fn next_mind(dice: Dice) -> Mind {
  var rolled = dice
  Mind(edit rolled)
}

pub fn Dish.fill_reservoir(edit self, tile: Tile) {
  claim identical(self, Dish { ..old self, attractant: @attractant, is_capped: @is_capped })
  claim @is_capped == (old @is_capped).with_item_at(tile, false)
  claim @attractant.stocks == (old @attractant.stocks).with_item_at(tile, reservoir_depth)
  claim @attractant.levels == old @attractant.levels and @attractant.eaten == old @attractant.eaten

  @attractant.fill_reservoir(tile)
  @is_capped[tile] = false
}

pub fn Dish.cap_all_but(edit self, is_reservoir: fn(Tile) -> Bool) {
  @is_capped = List.filled_by(tile_count, tile => not is_reservoir(tile))
}

pub fn Dish.dig(edit self, tile: Tile) {
  claim @walls.is_open(tile) and @attractant == old @attractant and identical(@cells, old @cells)
  claim every other: Tile {
    other == tile or @walls.is_open(other) == (old @walls).is_open(other)
  }

  @walls.set(tile, false)
}

// Builds a wall, after nudging any cells there to one side. If they can't go that way, the tile
// stays open. Attractant isn't moved, so what's under a wall stays there until it's dug out.
pub fn Dish.build_wall(edit self, tile: Tile, escape: Side) {
  claim @attractant == old @attractant and @cells.size == old @cells.size
  claim every i, cell in @cells {
    cell.place.is_on_the_side_of((old @cells)[i].place, old @walls)
  }

  // Only the cells that are in the way are nudged, and none is turned.
  claim every i, cell in old @cells {
    identical(@cells[i].mind, cell.mind)
      and @cells[i].place.is_a_stride_from(cell.place, old @walls)
      and (@cells[i].place == cell.place or cell.place.tile() == tile)
  }

  claim every other: Tile {
    other == tile or @walls.is_open(other) == (old @walls).is_open(other)
  }

  claim @walls.is_open(tile) == @cells.any(cell => cell.place.tile() == tile)

  for edit cell in @cells {
    if cell.place.tile() != tile { continue }
    cell.place = cell.place.moved(Int(escape.across) * grains, Int(escape.down) * grains, @walls)
  }

  if @cells.all(cell => cell.place.tile() != tile) { @walls.set(tile, true) }
}

// Puts up other walls in place of these, after sweeping any cells that are in the way to the
// nearest ground that stays joined to the start, or failing that, to any that stays open. Those
// that can't get to any are gathered into a pocket.
pub fn Dish.replace_walls(edit self, walls: Walls, start: Tile) {
  claim identical(self, Dish { ..old self, walls: @walls, cells: @cells })
  claim @cells.size == old @cells.size and @keeps_the_cells_of(old self)

  // Only the cells that are in the way are swept, and none is turned.
  claim every i, cell in old @cells {
    identical(@cells[i].mind, cell.mind)
      and (@cells[i].place == cell.place or not walls.is_open(cell.place.tile()))
  }

  claim every tile: Tile {
    @walls.is_open(tile) == (walls.is_open(tile) or @cells.any(cell => cell.place.tile() == tile))
  }

  exits = Exits(@walls, walls, start, @cells.map(cell => cell.place.tile()))
  for edit cell in @cells {
    while not walls.is_open(cell.place.tile()) and exits.from(cell.place.tile()) is some(side) {
      cell.place = cell.place.moved(Int(side.across) * grains, Int(side.down) * grains, @walls)
    }
  }

  @walls = walls
  for cell in @cells { @walls.set(cell.place.tile(), false) }
}

pub fn Dish.step(edit self, conditions: Conditions) {
  claim @walls == old @walls and @attractant.poured == old @attractant.poured

  // Attractant is only consumed where there's a cell.
  claim every tile: Tile {
    @attractant.eaten[tile] == (old @attractant.eaten)[tile]
      or (old @cells).any(cell => cell.place.tile() == tile)
  }

  // With no appetite, none is consumed at all.
  claim if conditions.appetite is :zero { @attractant.eaten == old @attractant.eaten }

  // A reservoir that's capped gives nothing.
  claim every tile: Tile {
    not @is_capped[tile] or @attractant.stocks[tile] == (old @attractant.stocks)[tile]
  }

  // No attractant passes through a wall.
  claim every region: Set<Int> {
    if @walls.close_off(region) { @attractant.within(region) == old @attractant.within(region) }
  }

  // Nor does any cell, and none is lost.
  claim @cells.size == old @cells.size
  claim every i, cell in @cells { cell.place.is_on_the_side_of((old @cells)[i].place, @walls) }
  claim every i, cell in @cells { cell.place.is_a_stride_from((old @cells)[i].place, @walls) }

  // Each cell turns and moves by crawling once and by nothing else, and its luck is the dice's
  // alone.
  claim every i, cell in @cells {
    identical(cell, after_crawling((old @cells)[i], self, whim_of(i, old @dice)))
  }

  claim @dice == (old @dice).after(@cells.size)

  for cell in @cells {
    tile = cell.place.tile()
    @attractant.consume(tile, bite_of(@attractant.levels[tile], conditions.appetite))
  }

  @attractant.top_up(@walls, @is_capped)
  for _ in 0..conditions.spread.seeps { @attractant.seep(@walls, @order) }
  @order = @order.next()
  for i, edit cell in @cells {
    // The proof is several times slower without this.
    invariant @dice == (old @dice).after(i)

    cell.crawl(@attractant, @walls, @dice.roll() - 0.5)
  }
}

spec fn whim_of(position: Size, dice: Dice) -> F32 { dice.after(position).peek() - 0.5 }

// Enzymes work more slowly as their food runs out. Rounding up lets the last unit be eaten.
fn bite_of(level: Level, appetite: Appetite) -> Level {
  (appetite.most * level).ceil_div(level + half_appetite)
}

fn Cell.crawl(edit self, attractant: Attractant, walls: Walls, whim: F32) {
  proved require walls.is_open(@place.tile())
  claim @place.is_on_the_side_of(old @place, walls) and @place.is_a_stride_from(old @place, walls)

  @mind.steer(touch_at(@place.tile(), attractant, walls), whim)
  stride = @mind.stride() * grains
  across = stride.x.to_int_clamped(-grains, grains)
  down = stride.y.to_int_clamped(-grains, grains)
  moved = @place.moved(across, down, walls)

  // A cell that bumps into a wall glances off it.
  if moved.x != @place.x + across { @mind.heading.x *= -1 }
  if moved.y != @place.y + down { @mind.heading.y *= -1 }
  @place = moved
}

// What a cell on this tile feels. An edge that's against a wall feels the same as the middle.
pub fn touch_at(tile: Tile, attractant: Attractant, walls: Walls) -> Touch {
  Touch {
    here: attractant.levels[tile],
    left: attractant.levels[walls.open_beside(tile, :left) else tile],
    right: attractant.levels[walls.open_beside(tile, :right) else tile],
    above: attractant.levels[walls.open_beside(tile, :above) else tile],
    below: attractant.levels[walls.open_beside(tile, :below) else tile],
  }
}

// Whether two dishes have the same walls right around a tile, and the same attractant on it and on
// the open tiles next to it. They can differ in any way elsewhere, even just behind a wall.
spec fn feel_alike_at(tile: Tile, one: Dish, other: Dish) -> Bool {
  every near: Tile {
    is_touching = near == tile or (grid.are_neighbors(tile, near) and one.walls.is_open(near))
    (one.walls.is_open(near) == other.walls.is_open(near) or not grid.are_within_a_step(tile, near))
      and (one.attractant.levels[near] == other.attractant.levels[near] or not is_touching)
  }
}

// Cells have no map. A cell turns and moves exactly alike in any two dishes that feel alike to it.
pub proof fn steers_by_touch_alone(cell: Cell, one: Dish, other: Dish, whim: F32) {
  require one.walls.is_open(cell.place.tile()) and feel_alike_at(cell.place.tile(), one, other)
  claim identical(after_crawling(cell, one, whim), after_crawling(cell, other, whim))
}

// The same goes for a whole step, wherever the other cells are. A cell feels the attractant once
// it has seeped, and so as the step leaves it.
pub proof fn steps_by_touch_alone(one: Dish, other: Dish, position: Size, conditions: Conditions) {
  require position < one.cells.size and position < other.cells.size
  require identical(one.cells[position], other.cells[position]) and one.dice == other.dice
  claim if one.stepped(conditions) returns some(first)
      and other.stepped(conditions) returns some(second) {
    identical(first.cells[position], second.cells[position])
      or not feel_alike_at(one.cells[position].place.tile(), first, second)
  }

  cell = one.cells[position]
  if one.stepped(conditions) is some(first) and other.stepped(conditions) is some(second) {
    if feel_alike_at(cell.place.tile(), first, second) {
      steers_by_touch_alone(cell, first, second, whim_of(position, one.dice))
    }
  }
}

// This is only for claims. To a proof, it's none if the step doesn't return.
pub fn Dish.stepped(self, conditions: Conditions) -> Dish? {
  var later = self
  later.step(conditions)
  later
}

spec fn after_crawling(cell: Cell, dish: Dish, whim: F32) -> Cell {
  require dish.walls.is_open(cell.place.tile())

  var crawler = cell
  crawler.crawl(dish.attractant, dish.walls, whim)
  crawler
}
