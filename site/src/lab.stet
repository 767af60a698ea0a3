// The page's state: the experiment on the bench, and what a person can do to it.
import shading { Vec2 }
import ./experiment { Experiment, steps_in_a_second }
import ./history { History }
import ./mazes/layout { Layout }
import ./mazes/maze { Maze }
import ./notebook/notebook { Notebook }
import ./report { Report }
import ./rules/conditions { Conditions }
import ./tools { Tool }

// The page always opens on the same maze, which was picked for its good story.
const first_seed: u32 = 3

const fast_forward = 3

// A frame can take this many steps more than its share, to make up for a slow one.
const most_extra_steps = 3

// At 60 frames a second, a frame lasts almost exactly a step. With nothing in hand, the least
// jitter would give one frame no step and the next two, so the clock starts this far into a step,
// and goes back there whenever it has fallen behind.
const steps_in_hand = 0.25

// Counting the whole dish is slow, and figures that change at every frame can't be read anyway.
const steps_between_reports = 12

pub var layout = Layout.warren
pub var experiment = Experiment(Layout.warren.build(first_seed), first_seed)
pub var report = Report.of(@experiment)
pub var notebook = Notebook()
pub var history = History()
pub var tool = Tool.wall
pub var is_paused = false
pub var is_fast = false

// The tour stops as soon as a person chooses a maze or a condition, changes a maze or releases the
// cells, so it never takes their work.
pub var is_touring = true

// The mazes that have been drawn on, which are kept for when their tabs are chosen again.
var drawings = Map<Layout, Maze>()

// Which pointer is holding the tool down, and where it last was.
data Grip { pointer: Int, at: Vec2 }
var grip: Grip? = none

// Steps are all the same length, so a part of one is kept for the next frame.
var steps_due = steps_in_hand

fn new_seed() -> u32 { u32(Random.below(1_000_000_000)) }

fn recount() { @report = Report.of(@experiment) }

fn begin_with(take maze: Maze) {
  @notebook.end()
  @history.note_refill()
  @experiment = Experiment(maze, new_seed(), conditions: @experiment.conditions)
  recount()
}

// ## Mazes

pub fn show(chosen: Layout) {
  end_stroke()
  @layout = chosen
  @history = History()
  begin_with(@drawings.get(chosen) else chosen.build(new_seed()))
}

pub fn choose(chosen: Layout) {
  @is_touring = false
  show(chosen)
  if chosen is :solid_block { pick_up(:dig) }
  if chosen is :open_dish { pick_up(:wall) }
}

pub fn start_over() {
  end_stroke()
  _ = @drawings.swap_remove(@layout)
  choose(@layout)
}

// ## Conditions

pub fn set_conditions(chosen: Conditions) {
  @is_touring = false
  @experiment.set_conditions(chosen)
  recount()
}

// ## Tools

pub fn pick_up(chosen: Tool) {
  end_stroke()
  @tool = chosen
}

// The latest finger takes the tool, or a stroke would zigzag between two of them.
pub fn press(pointer: Int, at: Vec2) {
  if @tool is not :follow { @is_touring = false }
  @grip = Grip { pointer, at }
  if @tool is not :follow { @notebook.mark_change(@experiment) }
  @history.note_press(@tool, @experiment)
  had_begun = @experiment.has_begun()
  @tool.press(edit @experiment, at)
  if not had_begun { begin_record() }
  recount()
}

pub fn drag(pointer: Int, to: Vec2) {
  held = @grip else return
  if held.pointer != pointer { return }
  @grip = Grip { pointer, at: to }
  @tool.drag(edit @experiment, held.at, to)
  if @tool.draws() { @notebook.mark_change(@experiment) }
  if @tool is :follow { recount() }
}

pub fn let_go(pointer: Int) {
  if @grip?.pointer == pointer { end_stroke() }
}

// A stroke has one tool and one maze, so this comes before a change of either.
fn end_stroke() {
  if @grip is none { return }
  @grip = none
  if @tool is :follow { return }
  if @tool.draws() { @history.note_release(@experiment) }
  @experiment.resurvey()
  @drawings[@layout] = @experiment.maze
  recount()
}

pub fn undo() {
  if not @history.can_undo() { return }
  end_stroke()
  @is_touring = false
  @notebook.mark_change(@experiment)
  @history.undo(edit @experiment)
  @drawings[@layout] = @experiment.maze
  recount()
}

// ## The notebook

fn begin_record() {
  if @experiment.has_begun() { @notebook.begin(@layout, @experiment) }
}

pub fn tick(number: Int, is_ticked: Bool) { @notebook.tick(number, is_ticked) }

pub fn delete(number: Int) { @notebook.delete(number) }

// ## Time

// This is all that the tour does, so its runs get no records.
pub fn release() {
  @experiment.release()
  @is_paused = false
  recount()
}

pub fn release_or_refill() {
  @is_touring = false
  if @experiment.has_begun() {
    begin_with(@experiment.maze)
  } else {
    release()
    begin_record()
  }
}

pub fn toggle_pause() {
  @is_paused = not @is_paused
  recount()
}

pub fn toggle_speed() { @is_fast = not @is_fast }

pub fn toggle_tour() {
  @is_touring = not @is_touring
  if @is_touring { @is_paused = false }
}

// Moves the experiment on by the time since the last frame.
pub fn advance(seconds: F64) {
  if @is_paused or not @experiment.has_begun() { return }

  // A hidden tab gets no frames, and a slow machine mustn't fall ever further behind.
  pace = if @is_fast { fast_forward } else { 1 }
  most_due = F64(pace + most_extra_steps) + steps_in_hand
  @steps_due = min(@steps_due + seconds * steps_in_a_second * F64(pace), most_due)
  while @steps_due >= 1 {
    @experiment.step()
    @steps_due -= 1
    if @experiment.steps % steps_in_a_second == 0 { @notebook.add_second(@experiment) }
    if @experiment.steps % steps_between_reports == 0 { recount() }
  }
}
