// The attractant, counted in whole units so that none is lost to rounding. Other modules can only
// change it through these methods, so its rules hold whatever they do.
import ./grid { Tile, columns, rows, tile_at, tile_count }
import ./walls { Walls }

// The units on each tile of a maze that has just been filled.
pub const full = 100_000

// The units that a reservoir starts with under each of its tiles.
pub const reservoir_depth = 60 * full

pub type Level = Int where 0 <= it <= full
type Stock = Int where 0 <= it <= reservoir_depth

// For each tile, `levels` has the units that are loose in the maze, `stocks` those that are in a
// reservoir, and `eaten` those that cells have consumed there.
pub type Attractant {
  pub readonly levels: List<Level>,
  pub readonly stocks: List<Stock>,
  pub readonly eaten: List<Size>,
  pub readonly poured: Int,
} where levels.size == tile_count and stocks.size == tile_count and eaten.size == tile_count
  // Every unit is in the maze, in a reservoir or consumed.
  claim @levels.sum() + @stocks.sum() + @eaten.sum() == @poured

// All the units that a region has, or had until they were eaten there.
pub spec fn Attractant.within(self, region: Set<Int>) -> Int {
  sum_within(@levels, region) + sum_within(@stocks, region) + sum_within(@eaten, region)
}

spec fn sum_within(amounts: [Int], region: Set<Int>) -> Int {
  range_list(0, amounts.size).sum(tile => if region.has(tile) { amounts[tile] } else { 0 })
}

// Fills the maze evenly, so that there's no slope to follow.
pub fn Attractant.fill(walls: Walls) -> Attractant {
  claim every tile: Tile {
    result.levels[tile] == (if walls.is_open(tile) { full } else { 0 })
  }

  claim result.stocks.sum() == 0 and result.eaten.sum() == 0

  levels: List<Level> =
    List.filled_by(tile_count, tile => if walls.is_open(tile) { full } else { 0 })
  Attractant {
    poured: levels.sum(),
    levels,
    stocks: List.filled(tile_count, 0),
    eaten: List.filled(tile_count, 0),
  }
}

// Fills a tile of reservoir from the student's bottle. Nothing else changes the total.
pub fn Attractant.fill_reservoir(edit self, tile: Tile) {
  claim @stocks == (old @stocks).with_item_at(tile, reservoir_depth)
  claim @levels == old @levels and @eaten == old @eaten

  @poured += reservoir_depth - @stocks[tile]
  @stocks[tile] = reservoir_depth
}

// Consumes up to `wanted` units from a tile.
pub fn Attractant.consume(edit self, tile: Tile, wanted: Level) {
  claim @levels[tile] == max(old @levels[tile] - wanted, 0) and @poured == old @poured
  claim every region: Set<Int> { @within(region) == old @within(region) }

  bite = min(wanted, @levels[tile])
  @levels[tile] -= bite
  @eaten[tile] += bite
}

// Each reservoir keeps the maze above it full, until it runs dry, unless it's walled over or
// capped.
pub fn Attractant.top_up(edit self, walls: Walls, is_capped: [Bool]) {
  require is_capped.size == tile_count
  claim @poured == old @poured
  claim every tile: Tile { not is_capped[tile] or @stocks[tile] == (old @stocks)[tile] }
  claim every region: Set<Int> { @within(region) == old @within(region) }

  for tile in 0..tile_count {
    if @stocks[tile] == 0 or not walls.is_open(tile) or is_capped[tile] { continue }
    released = min(@stocks[tile], full - @levels[tile])
    @stocks[tile] -= released
    @levels[tile] += released
  }
}

// Which of a seep's four passes go first. Every order favors some direction, and cells are keen
// enough to follow it, so a dish takes all eight in turn.
pub data Order {
  rows_first: Bool = true,
  rightward_first: Bool = true,
  downward_first: Bool = true,
}

pub fn Order.next(self) -> Order {
  Order {
    rows_first: not @rows_first,
    rightward_first: @rightward_first == @rows_first,
    downward_first: @downward_first == (@rows_first or @rightward_first),
  }
}

// Diffusion. Each pair of neighbors evens out in turn, which spreads attractant four times as fast
// as the textbook's update of all tiles at once could. One pass carries it a little farther in its
// own direction, so every pass is followed by one that goes back.
pub fn Attractant.seep(edit self, walls: Walls, order: Order) {
  claim @poured == old @poured
  claim every region: Set<Int> {
    if walls.close_off(region) { @within(region) == old @within(region) }
  }

  if order.rows_first { seep_along_rows(edit @levels, walls, order.rightward_first) }
  seep_along_columns(edit @levels, walls, order.downward_first)
  if not order.rows_first { seep_along_rows(edit @levels, walls, order.rightward_first) }
}

fn seep_along_rows(edit levels: [Level], walls: Walls, rightward_first: Bool) {
  proved require levels.size == tile_count
  claim keeps_each_total(levels, old levels, walls)

  for row in 0..rows {
    for leg in 0..2 {
      if (leg == 0) == rightward_first {
        for column in 1..columns {
          even_out(edit levels, walls, tile_at(column - 1, row), tile_at(column, row))
        }
      } else {
        for column in reverse 1..columns {
          even_out(edit levels, walls, tile_at(column - 1, row), tile_at(column, row))
        }
      }
    }
  }
}

fn seep_along_columns(edit levels: [Level], walls: Walls, downward_first: Bool) {
  proved require levels.size == tile_count
  claim keeps_each_total(levels, old levels, walls)

  for leg in 0..2 {
    if (leg == 0) == downward_first {
      for tile in columns..tile_count { even_out(edit levels, walls, tile - columns, tile) }
    } else {
      for tile in reverse columns..tile_count { even_out(edit levels, walls, tile - columns, tile) }
    }
  }
}

// Whether the whole dish, and each region that walls close off, has as much as it had earlier.
spec fn keeps_each_total(levels: [Int], earlier: [Int], walls: Walls) -> Bool {
  levels.sum() == earlier.sum() and every region: Set<Int> {
    if walls.close_off(region) { sum_within(levels, region) == sum_within(earlier, region) }
  }
}

inline fn even_out(edit levels: [Level], walls: Walls, a: Tile, b: Tile) {
  proved require levels.size == tile_count and grid.are_neighbors(a, b)
  claim keeps_each_total(levels, old levels, walls)

  if not walls.is_open(a) or not walls.is_open(b) { return }
  flow = (levels[a] - levels[b]) / 2
  levels[a] -= flow
  levels[b] += flow
}
