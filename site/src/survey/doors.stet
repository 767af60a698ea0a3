// Finds a maze's doors from the shape of its walls. Slices lie across the walk from the start, and
// can pass over a door that faces another way.
import ../mazes/maze { Maze }
import ../rules/grid { Row, Side, Tile, column_of, columns, row_of, rows, tile_at, tile_count }
import ../rules/walk { Walk }
import ../rules/walls { Walls }

// A wall that stands alone and is no wider than this is a post, which doesn't divide a door. One
// click of the Wall tool makes one that's four tiles wide.
const widest_post = 6

// A straight gap between two tiles of the same wall, so that it's the only way to what's behind it.
pub data Door { from: Tile, to: Tile }

// All that lies behind a door, when none of it is a reservoir. `area` is its number of tiles, with
// those of the door's sill.
pub data EmptyRoom { door: Door, area: Int }

// There's one of these for every door that leads to no reservoir, so one can lie inside another.
pub fn empty_rooms(walls: Walls, from_start: Walk, maze: Maze) -> List<EmptyRoom> {
  paths = Paths(walls, from_start, maze)
  var rooms = List<EmptyRoom>()
  for door in gaps(walls, from_start.order) {
    load = paths.load_through(door, walls)
    if load.abs() >= reservoir_load { continue }
    if load > 0 {
      rooms.push(EmptyRoom { door, area: load })
    } else {
      // The room is on the door's other side, and its load leaves out the sill.
      turned = Door { from: door.to, to: door.from }
      rooms.push(EmptyRoom { door: turned, area: door.sill(walls).size - load })
    }
  }

  rooms
}

pub fn Door.width(self) -> Int {
  F64(squared_distance(@from, @to)).sqrt().round().to_int_clamped() - 1
}

// The open tiles that it lies across. They touch at least at their corners, so none can be passed.
pub fn Door.sill(self, walls: Walls) -> List<Tile> {
  List
    .filled_by(@tile_span(), k => @tile_along(k, @tile_span()))
    .filter(tile => walls.is_open(tile))
}

fn Door.tile_span(self) -> Int {
  max((column_of(@to) - column_of(@from)).abs(), (row_of(@to) - row_of(@from)).abs())
}

// The tile that's some parts of the way across.
fn Door.tile_along(self, part: Int, whole: Int) -> Tile {
  column = column_of(@from) * (whole - part) + column_of(@to) * part
  row = row_of(@from) * (whole - part) + row_of(@to) * part
  tile_at((2 * column + whole) / (2 * whole), (2 * row + whole) / (2 * whole))
}

// Which side of its line a tile is on. This is positive behind it, and negative in front.
fn Door.side_of(self, tile: Tile) -> Int {
  (column_of(@to) - column_of(@from)) * (row_of(tile) - row_of(@from))
    - (row_of(@to) - row_of(@from)) * (column_of(tile) - column_of(@from))
}

// A walk from its sill over all that's behind it.
pub fn Door.walk_in(self, walls: Walls) -> Walk {
  sill = @sill(walls)
  var shut = copy walls
  for tile in sill {
    for next in Side.all.filter_map(side => walls.open_beside(tile, side)) {
      if @side_of(next) < 0 and not sill.has(next) { shut.set(next, true) }
    }
  }

  Walk(shut, sill)
}

fn squared_distance(a: Tile, b: Tile) -> Int {
  (across, down) = (column_of(a) - column_of(b), row_of(a) - row_of(b))
  across * across + down * down
}

// ## Gaps between walls

// Halfway across a gap, one tile is nearest to the wall on one side and the next tile to the other.
fn gaps(walls: Walls, ground: [Tile]) -> Set<Door> {
  pieces = pieces_of(walls)
  nearest = nearest_of(pieces)
  var found = Set<Door>()
  for tile in ground {
    from = nearest[tile] else continue
    for side in Side.all {
      to = nearest[grid.beside(tile, side) else continue] else continue
      if from == to or pieces[from] != pieces[to] { continue }

      // Most such pairs are only side by side along one wall.
      if squared_distance(from, to) <= squared_distance(from, tile) { continue }

      // A line across a corner, or across the fronts of two doors, has a wall within three eighths
      // of its length from its middle.
      door = Door { from: min(from, to), to: max(from, to) }
      middle = door.tile_along(1, 2)
      clear = squared_distance(middle, nearest[middle] else continue)
      if 8 * 8 * clear >= 3 * 3 * squared_distance(from, to) { found.add(door) }
    }
  }

  found
}

// For each tile of a wall that's more than a post, the first tile of all that it's joined to.
fn pieces_of(walls: Walls) -> List<Tile?> {
  var pieces: List<Tile?> = List.filled(tile_count, none), is_seen = List.filled(tile_count, false)
  for first in 0..tile_count {
    if walls.is_open(first) or is_seen[first] { continue }
    var piece: List<Tile> = [first], done = 0
    is_seen[first] = true
    while piece.get(done) is some(tile) {
      done += 1

      // Walls that only meet at a corner have no gap between them.
      for row in max(row_of(tile) - 1, 0)..min(row_of(tile) + 2, rows) {
        for column in max(column_of(tile) - 1, 0)..min(column_of(tile) + 2, columns) {
          next = tile_at(column, row)
          if walls.is_open(next) or is_seen[next] { continue }
          is_seen[next] = true
          piece.push(next)
        }
      }
    }

    if piece.all(tile => squared_distance(first, tile) < widest_post * widest_post) { continue }
    for tile in piece { pieces[tile] = first }
  }

  pieces
}

// For each tile, the nearest one that's in any of these pieces. Each tile takes the best that its
// neighbors have, in one pass down the dish and one back up.
fn nearest_of(pieces: [Tile?]) -> List<Tile?> {
  var nearest: List<Tile?> = List.filled(tile_count, none)
  for tile, piece in pieces {
    if piece is not none { nearest[tile] = tile }
  }

  for row in 1..rows { share_into_row(edit nearest, row, row - 1) }
  for row in reverse 1..rows { share_into_row(edit nearest, row - 1, row) }

  nearest
}

fn share_into_row(edit nearest: [Tile?], row: Row, last_row: Row) {
  for column in 0..columns {
    share(edit nearest, tile_at(column, last_row), tile_at(column, row))
  }

  (first, last) = (tile_at(0, row), tile_at(columns - 1, row))
  for tile in first..last { share(edit nearest, tile, tile + 1) }
  for tile in reverse first..last { share(edit nearest, tile + 1, tile) }
}

fn share(edit nearest: [Tile?], from: Tile, to: Tile) {
  wall = nearest[from] else return
  known = nearest[to] else wall
  if known == to { return }
  is_nearer = known == wall or squared_distance(to, wall) < squared_distance(to, known)
  if is_nearer { nearest[to] = wall }
}

// ## What's behind a door

// A tile of a reservoir outweighs all the plain ground that there could be.
const reservoir_load = tile_count

// One path from the start to each tile, which comes by way of its `parent`. A tile's `load` counts
// the paths that get to it, whether they end there or go on.
type Paths { parents: List<Tile?>, loads: List<Int> }

fn Paths.new(walls: Walls, from_start: Walk, maze: Maze) -> Paths {
  var parents: List<Tile?> = List.filled(tile_count, none), loads = List.filled(tile_count, 0)
  for tile in reverse from_start.order {
    loads[tile] += if maze.is_reservoir(tile) { reservoir_load } else { 1 }
    parent = from_start.way_to(tile, next => walls.is_open(next)) else continue
    parents[tile] = parent
    loads[parent] += loads[tile]
  }

  Paths { parents, loads }
}

// The paths that go in at a door, less those that come back out, are those that end behind it. That
// measures a room without walking it. It's negative if the door is the wrong way round.
fn Paths.load_through(self, door: Door, walls: Walls) -> Int {
  sill = door.sill(walls)
  var load = 0
  for tile in sill {
    for side in Side.all {
      next = walls.open_beside(tile, side) else continue
      if door.side_of(next) >= 0 or sill.has(next) { continue }
      if @parents[tile] == next { load += @loads[tile] }
      if @parents[next] == tile { load -= @loads[next] }
    }
  }

  load
}
