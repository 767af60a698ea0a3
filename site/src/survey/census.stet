// The student's notes on what has become of each cell. They're only for show, and never affect one.
import ../mazes/maze { Maze }
import ../rules/dish { Cell }
import ../rules/place { Place }
import ./survey { Survey }

// A cell that's more roused than this is following a slope, and not just wandering.
const climbing_arousal: F32 = 0.35

pub table Fate | title: Str {
  climbing     | "Climbing a slope"
  straggling   | "Straggling"
  fooled       | "Fooled, in a dead end"
  arrived      | "Reached a reservoir"
}

// `inside` is the dead end that the cell is in, and `fooled_by` has all those that have fooled it.
data Note { inside: Size?, fooled_by: List<Size> = [], has_arrived: Bool = false }

pub type Census { pub readonly survey: Survey, notes: List<Note> = [] }

pub fn Census.new(maze: Maze) -> Census { Census { survey: Survey.of(maze) } }

// Finds the dead ends again after the maze has changed. Each takes over the score of any old one
// whose middle it covers.
pub fn Census.resurvey(edit self, maze: Maze) {
  survey = Survey.of(maze)
  heirs = @survey.dead_ends.map(former => survey.dead_end_at(Place.near(former.middle).tile()))
  for edit note in @notes {
    if note.inside is some(former) { note.inside = heirs[former] }
    note.fooled_by = note.fooled_by.filter_map(former => heirs[former])
  }

  @survey = survey
}

// A cell is fooled when it follows a slope into a dead end. It doesn't count if it wanders in, if
// it's set down there, or if it has already been to a reservoir.
pub fn Census.observe(edit self, cells: [Cell], maze: Maze) {
  for i, cell in cells {
    tile = cell.place.tile()
    inside = @survey.dead_end_at(tile)
    if i == @notes.size { @notes.push(Note { inside }) }
    edit note = @notes[i]
    if maze.is_reservoir(tile) { note.has_arrived = true }
    if inside is some(dead_end) and inside != note.inside and not note.fooled_by.has(dead_end) {
      if cell.mind.arousal > climbing_arousal and not note.has_arrived {
        note.fooled_by.push(dead_end)
      }
    }

    note.inside = inside
  }
}

// This counts cells and not visits, so none is counted twice.
pub fn Census.count_fooled_by(self, dead_end: Size) -> Size {
  @notes.count(note => note.fooled_by.has(dead_end))
}

// The fate of the cell that was at this position when the cells were last observed.
pub fn Census.fate_of(self, position: Size, cell: Cell) -> Fate {
  note = @notes[position]
  if note.has_arrived { return :arrived }
  if note.is_caught() { return :fooled }
  if cell.mind.arousal > climbing_arousal { :climbing } else { :straggling }
}

fn Note.is_caught(self) -> Bool { @inside is some(dead_end) and @fooled_by.has(dead_end) }
