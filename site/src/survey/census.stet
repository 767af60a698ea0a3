// The student's notes on what has become of each cell. They're only for show, and never affect one.
import ../mazes/maze { Maze }
import ../rules/dish { Cell }
import ../rules/place { Place }
import ./survey { Survey }

// A cell that's more roused than this is following a slope, and not just wandering.
const climbing_arousal: F32 = 0.35

pub table Fate | title: Str {
  climbing     | "Climbing a slope"
  straggling   | "Straggling"
  fooled       | "Fooled, in a dead end"
  arrived      | "Reached a reservoir"
}

// `inside` is the dead end that the cell is in, and `fooled_by` is the last one to have fooled it.
data Note { inside: Size?, fooled_by: Size? = none, has_arrived: Bool = false }

// `fooled_counts` has the number of cells that each dead end has fooled.
pub type Census {
  pub readonly survey: Survey,
  pub readonly fooled_counts: List<Size>,
  notes: List<Note> = [],
}

pub fn Census.new(maze: Maze) -> Census {
  survey = Survey.of(maze)
  Census { fooled_counts: List.filled(survey.dead_ends.size, 0), survey }
}

// Finds the dead ends again after the maze has changed. Each takes over the score of any old one
// whose middle it covers.
pub fn Census.resurvey(edit self, maze: Maze) {
  survey = Survey.of(maze)
  heirs = @survey.dead_ends.map(former => survey.dead_end_at(Place.near(former.middle).tile()))
  var fooled_counts: List<Size> = List.filled(survey.dead_ends.size, 0)
  for former, count in @fooled_counts {
    if heirs[former] is some(heir) { fooled_counts[heir] += count }
  }

  for edit note in @notes {
    if note.inside is some(former) { note.inside = heirs[former] }
    if note.fooled_by is some(former) { note.fooled_by = heirs[former] }
  }

  (@survey, @fooled_counts) = (survey, fooled_counts)
}

// A cell is fooled when it follows a slope into a dead end. It doesn't count if it wanders in, if
// it's set down there, or if it has already been to a reservoir.
pub fn Census.observe(edit self, cells: [Cell], maze: Maze) {
  for i, cell in cells {
    tile = cell.place.tile()
    inside = @survey.dead_end_at(tile)
    if i == @notes.size { @notes.push(Note { inside }) }
    edit note = @notes[i]
    if maze.is_reservoir(tile) { note.has_arrived = true }
    if inside is some(dead_end) and inside != note.inside and inside != note.fooled_by {
      if cell.mind.arousal > climbing_arousal and not note.has_arrived {
        note.fooled_by = inside
        @fooled_counts[dead_end] += 1
      }
    }

    note.inside = inside
  }
}

// The fate of the cell that was at this position when the cells were last observed.
pub fn Census.fate_of(self, position: Size, cell: Cell) -> Fate {
  note = @notes[position]
  if note.has_arrived { return :arrived }
  if note.is_caught() { return :fooled }
  if cell.mind.arousal > climbing_arousal { :climbing } else { :straggling }
}

fn Note.is_caught(self) -> Bool { @inside is not none and @inside == @fooled_by }
