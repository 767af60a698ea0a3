// Some tiles of the dish, in a form that's small to keep and quick to draw in an SVG.
import ../rules/grid { Tile, column_of, row_of, tile_at }

// Tiles that lie side by side in one row.
data Strip { first: Tile, last: Tile }

pub type Patch { strips: List<Strip> }

pub spec fn Patch.has(self, tile: Tile) -> Bool {
  @strips.any(strip => strip.first <= tile <= strip.last)
}

// It's smallest if the tiles are in order.
pub fn Patch.of(tiles: [Tile]) -> Patch {
  claim every tile: Tile { result.has(tile) == tiles.has(tile) }

  var strips = List<Strip>()
  for done, tile in tiles {
    invariant every strip in strips { strip.first <= strip.last }
    invariant every other: Tile {
      strips.any(strip => strip.first <= other <= strip.last) == tiles[..done].has(other)
    }

    if strips.last()?.last == tile - 1 and column_of(tile) > 0 {
      strips[strips.size - 1].last = tile
    } else {
      strips.push(Strip { first: tile, last: tile })
    }
  }

  Patch { strips }
}

// An SVG path, in which a tile is one unit wide.
pub fn Patch.path(self) -> Text {
  var path = ""
  for strip in @strips {
    left = column_of(strip.first)
    path.add("M{left} {row_of(strip.first)}H{column_of(strip.last) + 1}v1H{left}z")
  }

  path
}

expect Patch.of([]).path() == ""
expect Patch.of([tile_at(3, 7), tile_at(4, 7), tile_at(6, 7)]).path() == "M3 7H5v1H3zM6 7H7v1H6z"
expect Patch.of([tile_at(207, 0), tile_at(0, 1)]).path() == "M207 0H208v1H207zM0 1H1v1H0z"
