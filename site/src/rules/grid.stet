// The dish is a rectangle of square tiles, which are numbered in rows from the top left.

pub const columns = 208
pub const rows = 128
pub const tile_count = columns * rows

pub type Column = Int where 0 <= it < columns
pub type Row = Int where 0 <= it < rows
pub type Tile = Int where 0 <= it < tile_count

pub fn tile_at(column: Column, row: Row) -> Tile { row * columns + column }

pub fn column_of(tile: Tile) -> Column { tile % columns }

pub fn row_of(tile: Tile) -> Row { tile / columns }

// Tiles that only meet at a corner aren't neighbors, so a diagonal wall has no gaps.
pub spec fn are_neighbors(a: Tile, b: Tile) -> Bool {
  (column_of(a) - column_of(b)).abs() + (row_of(a) - row_of(b)).abs() == 1
}

// This takes in the corners too, and the tile itself.
pub spec fn are_within_a_step(a: Tile, b: Tile) -> Bool {
  (column_of(a) - column_of(b)).abs() <= 1 and (row_of(a) - row_of(b)).abs() <= 1
}

pub table Side | across: i8 | down: i8 {
  left         | -1         | 0
  right        | 1          | 0
  above        | 0          | -1
  below        | 0          | 1
}

pub table opposite(side: Side) -> Side {
  :left  => :right
  :right => :left
  :above => :below
  :below => :above
}

// The tile on one side of this one, or none at the edge of the dish.
pub fn beside(tile: Tile, side: Side) -> Tile? {
  claim if result is some(other) { are_neighbors(tile, other) }

  tile_at(try Column.of(column_of(tile) + side.across), try Row.of(row_of(tile) + side.down))
}

expect beside(tile_at(3, 4), :above) == tile_at(3, 3)
expect beside(tile_at(3, 4), :right) == tile_at(4, 4)
expect beside(tile_at(columns - 1, 4), :right) is none
expect beside(tile_at(0, 0), :above) is none
