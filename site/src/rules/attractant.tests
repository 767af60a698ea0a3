// A corridor along row 1, from column 1 to `length`.
fn corridor(length: Int) -> Walls {
  Walls.of(tile => grid.row_of(tile) != 1 or not 1 <= grid.column_of(tile) <= length)
}

test "an evenly filled maze stays even" {
  walls = corridor(30)
  var attractant = Attractant.fill(walls)
  attractant.seep(walls, Order {})
  expect attractant.levels == Attractant.fill(walls).levels
  expect attractant.poured == 30 * full
}

test "a bite can't take more than the tile has" {
  var attractant = Attractant.fill(corridor(1))
  attractant.consume(tile_at(1, 1), 70_000)
  attractant.consume(tile_at(1, 1), 70_000)
  expect attractant.levels.sum() == 0 and attractant.eaten[tile_at(1, 1)] == full
}

test "a hollow spreads alike in all four directions" {
  walls = Walls.of(_ => false)
  var attractant = Attractant.fill(walls)
  attractant.consume(tile_at(100, 60), full)
  for _ in 0..10 { attractant.seep(walls, Order {}) }

  missing = [(106, 60), (94, 60), (100, 66), (100, 54)].map(
    ((column, row)) => full - attractant.levels[tile_at(column, row)]
  )
  expect missing.all(amount => 240 < amount < 270)
}

test "all eight orders of seeping come up in turn" (first: Order) {
  var order = first, seen = Set<Order>()
  for _ in 0..8 {
    seen.add(order)
    order = order.next()
  }

  expect seen.size == 8 and order == first
}

test "a diagonal wall one tile thick lets nothing by" {
  walls = Walls.of(tile => grid.column_of(tile) == grid.row_of(tile))
  var attractant = Attractant.fill(walls)
  for _ in 0..5 {
    attractant.consume(tile_at(21, 20), full)
    attractant.seep(walls, Order {})
  }

  expect attractant.levels[tile_at(22, 21)] < full
  expect attractant.levels[tile_at(20, 21)] == full and attractant.levels[tile_at(20, 20)] == 0
}

// The claims are only about regions that are wholly closed off.
test "a thin wall lets nothing by, even if there's a long way around it" (order: Order) {
  (across, down) = each((1, 0), (0, 1), (1, 1), (1, -1))
  walls = Walls.of(tile => {
    (x, y) = (grid.column_of(tile) - 100, grid.row_of(tile) - 64)
    x * across + y * down == 0 and max(x.abs(), y.abs()) < 50
  })

  var attractant = Attractant.fill(walls)
  for _ in 0..10 {
    attractant.consume(tile_at(100 + across, 64 + down), full)
    attractant.seep(walls, order)
  }

  expect attractant.levels[tile_at(100 + 3 * across, 64 + 3 * down)] < full
  expect attractant.levels[tile_at(100 - across, 64 - down)] == full
}

// What's eaten at the mouth of a corridor during the last 50 of 100 steps.
fn late_supply(length: Int) -> Int {
  walls = corridor(length)
  var attractant = Attractant.fill(walls), early = 0
  for step in 0..100 {
    if step == 50 { early = attractant.eaten.sum() }
    attractant.consume(tile_at(1, 1), full)
    attractant.seep(walls, Order {})
  }

  attractant.eaten.sum() - early
}

expect late_supply(40) > 10 * late_supply(6)

test "a reservoir keeps its tile full until it runs dry" {
  (walls, tile, uncapped) = (corridor(1), tile_at(1, 1), List.filled(tile_count, false))
  var attractant = Attractant.fill(walls)
  attractant.fill_reservoir(tile)
  for _ in 0..reservoir_depth / 70_000 {
    attractant.consume(tile, 70_000)
    attractant.top_up(walls, uncapped)
    expect attractant.levels[tile] == full
  }

  for expected in [80_000, 10_000, 0] {
    attractant.consume(tile, 70_000)
    attractant.top_up(walls, uncapped)
    expect attractant.levels[tile] == expected
  }
}
