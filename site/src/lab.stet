// The page's state: the experiment on the bench, and what a person can do to it.
import shading { Vec2 }
import ./experiment { Experiment, steps_in_a_second }
import ./mazes/layout { Layout }
import ./report { Report }
import ./tools { Tool }

// The page always opens on the same maze, which was picked for its good story.
const first_seed: u32 = 3

const fast_forward = 3

pub var layout = Layout.warren
pub var experiment = Experiment(Layout.warren.build(first_seed), first_seed)
pub var is_paused = false
pub var is_fast = false
pub var tool = Tool.wall

// Where the tool last was, while it's held down.
var held_at: Vec2? = none

// Counting the whole dish is slow, and figures that change at every frame can't be read anyway.
pub var report = Report.of(@experiment)
const steps_between_reports = 12

// Steps are all the same length, so a part of one is kept for the next frame.
var steps_due = 0.25

fn new_seed() -> u32 { u32(Random.below(1_000_000_000)) }

fn recount() { @report = Report.of(@experiment) }

pub fn choose(chosen: Layout) {
  @layout = chosen
  if chosen is :solid_block { @tool = :dig }
  if chosen is :open_dish { @tool = :wall }
  @experiment = Experiment(chosen.build(new_seed()), new_seed())
  recount()
}

pub fn refill() {
  @experiment = Experiment(@experiment.maze, new_seed())
  recount()
}

pub fn release() {
  @experiment.release()
  @is_paused = false
  recount()
}

pub fn toggle_pause() {
  @is_paused = not @is_paused
  recount()
}

pub fn toggle_speed() { @is_fast = not @is_fast }

pub fn pick_up(chosen: Tool) { @tool = chosen }

pub fn press(at: Vec2) {
  @held_at = at
  @tool.press(edit @experiment, at)
  recount()
}

pub fn drag(to: Vec2) {
  from = @held_at else return
  @held_at = to
  @tool.drag(edit @experiment, from, to)
}

pub fn let_go() {
  if @held_at.take() is none { return }
  @experiment.resurvey()
  recount()
}

// Moves the experiment on by the time since the last frame.
pub fn advance(seconds: F64) {
  if @is_paused or not @experiment.has_begun() { return }

  // A hidden tab gets no frames, and a slow machine mustn't fall ever further behind.
  pace = if @is_fast { fast_forward } else { 1 }
  @steps_due = min(@steps_due + seconds * steps_in_a_second * F64(pace), F64(pace) + 3.25)
  while @steps_due >= 1 {
    @experiment.step()
    @steps_due -= 1
    if @experiment.steps % steps_between_reports == 0 { recount() }
  }
}
