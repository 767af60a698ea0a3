// Lets the keyboard do on the dish what a pointer does.
import shading { Vec2, vec2 }
import ../lab
import ../mazes/maze
import ../picture/lens { Lens }

// Browsers give no real pointer this id.
const keyboard = -1

// How many tiles an arrow key moves the tool, without Shift and with it.
const short_move: F32 = 2
const long_move: F32 = 10

// Where the tool is, once an arrow key has brought it out from the start.
pub var aim: Vec2? = none

table way_of(key: Str) -> Vec2? {
  "ArrowLeft"  => vec2(-1, 0)
  "ArrowRight" => vec2(1, 0)
  "ArrowUp"    => vec2(0, -1)
  "ArrowDown"  => vec2(0, 1)
  else         => none
}

pub fn key_down(event: KeyEvent, lens: Lens) {
  if event.ctrl or event.alt or event.meta { return }
  if way_of(event.key) is some(way) {
    event.prevent_default()
    move = lens.turn(way) * (if event.shift { long_move } else { short_move })
    to = ((@aim else lab.report.start) + move).max(Vec2.zero()).min(maze.size)
    @aim = to
    lab.drag(keyboard, to)
  } else if event.key == " " and @aim is some(at) {
    event.prevent_default()
    if not event.repeat { lab.press(keyboard, at) }
  }
}

pub fn key_up(event: KeyEvent) {
  if event.key == " " { lab.let_go(keyboard) }
}

pub fn stop() {
  lab.let_go(keyboard)
  @aim = none
}
