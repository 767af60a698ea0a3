import shading { vec2 }

// A corridor along rows 10 to 15, between two columns, with 300 cells at column 100.
fn crowd_in_corridor(from: Int, to: Int) -> Dish {
  walls = Walls.of(tile => not (10 <= grid.row_of(tile) < 16 and from <= grid.column_of(tile) < to))
  var dish = Dish.new(walls, 1)
  for k in 0..300 { dish.add_cell(Place.near(vec2(100, 10 + F32(k) / 50))) }
  dish
}

fn Dish.run(edit self, steps: Int) {
  for _ in 0..steps { @step(Conditions {}) }
}

test "a crowd makes its own slope, and follows it both ways along a corridor" {
  var dish = crowd_in_corridor(0, 200)
  dish.run(400)
  expect dish.cells.count(cell => cell.place.point().x < 85) > 100
  expect dish.cells.count(cell => cell.place.point().x > 115) > 100
}

test "a crowd senses a short dead end without going down it" {
  var dish = crowd_in_corridor(90, 200), most_at_the_end = 0
  for _ in 0..40 {
    dish.run(10)
    most_at_the_end = max(most_at_the_end, dish.cells.count(cell => cell.place.point().x < 92))
  }

  expect most_at_the_end < 20
  expect dish.cells.count(cell => cell.place.point().x > 115) > 220
}

test "a cell can't be set down in a wall" {
  var dish = crowd_in_corridor(90, 200)
  dish.add_cell(Place.near(vec2(100, 9.9)))
  expect dish.cells.size == 300
}

test "new walls sweep a crowd toward the start or the nearest ground, and not across a wall" {
  // The corridor is kept left of column 60 and from 130 on, and a wall can cut it at 125. A start
  // in row 50 is joined to neither end.
  var dish = crowd_in_corridor(0, 200)
  (start, is_cut, column) = each(
    (grid.tile_at(10, 50), false, 130),
    (grid.tile_at(10, 50), true, 59),
    (grid.tile_at(10, 12), false, 59),
    (grid.tile_at(190, 12), true, 59),
  )
  if is_cut {
    for row in 10..16 { dish.build_wall(grid.tile_at(125, row), :left) }
  }

  walls = Walls.of(tile => not dish.walls.is_open(tile) or 60 <= grid.column_of(tile) < 130)
  dish.replace_walls(walls, start)
  expect dish.walls == walls and dish.cells.size == 300
  expect dish.cells.all(cell => grid.column_of(cell.place.tile()) == column)
}

test "a crowd that has no ground left to go to is gathered into one pocket" {
  var dish = crowd_in_corridor(90, 200)
  dish.replace_walls(Walls.of(tile => grid.row_of(tile) != 17), grid.tile_at(100, 17))
  pocket = grid.tile_at(100, 10)
  expect dish.walls == Walls.of(tile => grid.row_of(tile) != 17 and tile != pocket)
  expect dish.cells.count(cell => cell.place.tile() == pocket) == 300
}

test "a crowd can't tell that there's a reservoir behind a thin wall" {
  var plain = crowd_in_corridor(90, 200)
  var tempted = copy plain
  for column in 90..200 {
    tempted.dig(grid.tile_at(column, 17))
    tempted.fill_reservoir(grid.tile_at(column, 17))
  }

  plain.run(100)
  tempted.run(100)
  expect tempted.attractant.levels[grid.tile_at(100, 17)] == full
  expect tempted.cells == plain.cells
}

test "a crowd can't tell that it's on a capped reservoir, until that's filled again" {
  var plain = crowd_in_corridor(90, 200)
  var capped = copy plain
  tile = grid.tile_at(100, 12)
  capped.fill_reservoir(tile)
  capped.cap_all_but(other => other != tile)
  plain.run(100)
  capped.run(100)
  expect capped.cells == plain.cells and capped.attractant.levels == plain.attractant.levels
  expect capped.attractant.stocks[tile] == reservoir_depth

  capped.fill_reservoir(tile)
  capped.run(1)
  expect capped.attractant.stocks[tile] < reservoir_depth
}
