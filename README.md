# Eating the Way Forward

This is a web page on which a biology student can see how crawling cells find their way through a
maze without a map. The student draws walls and reservoirs, releases thousands of cells, and compares
one run with another.

The maze is filled evenly with an attractant, which is something that cells like, so at first there's
no slope to follow. The cells eat what's around them, and that makes one. More seeps back from a long
passage or a large room than from a short dead end, so the crowd mostly passes the short ones by,
divides at the junctions, and is fooled by the roomy ones.

## Try it: a run and its control

Run this in the project's folder, and open http://127.0.0.1:8080 in a browser that has WebGPU.

    stet run

1. Choose the **Doorways** tab. That maze is one corridor with six dead ends, and a reservoir of
   attractant at its far end.
2. Press **Release 6,000 cells**. A green front moves along the corridor, and some of it turns coral
   in each dead end.
3. Press **Pause** when the clock shows 0:40. Each dead end has a label with its score, which is the
   number of cells that it fooled. The shallow one that's nearest to the start reads about 100 or
   less, and the last four each read about 1,000 or more.
4. Now run a control, in which the cells don't eat. Press **Refill the maze**, choose **None** under
   Appetite, and press **Release 6,000 cells** again. The maze stays evenly blue, and the cells only
   wander near the start. Press **Pause** at 0:40.
5. Compare the two records in the notebook. The first run's figures vary a little with its luck.

| Record | Appetite | Length | Arrived | 10% at |
|-|-|-|-|-|
| 2 | None | 0:40 | 0.0% | never |
| 1 | Normal | 0:40 | about 40% | about 0:21 |

On the notebook's chart, line 1 starts to rise at about 0:16, and line 2 lies flat along the bottom.
So the cells only found the reservoir when they could eat a slope for themselves.

## What you can do

Left alone, the page tours five mazes. Blue is attractant, and it turns violet and then black as
it's eaten. Cells are bright green while they climb a slope, teal as stragglers, coral in a dead end
that fooled them, and gold once they've reached a reservoir. Each dead end keeps its score.

- **Draw** with Wall, Dig and Reservoir (keys 1 to 3), in any maze or in one of two blank ones,
  before the cells are released or while they crawl.
- **Undo** the last stroke (Ctrl+Z or Command+Z).
- **Drop** 1,000 cells anywhere with the Pipette (4), up to 10,000 in all. The first drop into a
  fresh maze moves its start.
- **Follow** a cell (5). The magnifier shows it, and what it feels at its front and back edges.
- **With no mouse,** Tab to the dish. The arrow keys move the tool, farther with Shift, and Space holds
  it down.
- **Release** or refill (R), pause (P) and fast forward (F). A pause holds the tour too, and Release
  stops it. Turning the tour on again lets the run carry on.
- **Experiment.** Choose the conditions, and compare your runs in the notebook.

## What is proved, and what is only tested

    stet prove   # proves the rules, in a minute or two
    stet test    # runs the tests, some of them in Chromium, in about 25 minutes

**It's proved** that every unit of attractant is accounted for, that neither cells nor attractant get
out of a region that walls close off, and that a cell steers only by what touches it. It's also proved
that keeping score never affects the cells, that no score counts a cell twice, and that the notebook
records exactly the figures that the dish had. [The proved rules](#the-proved-rules) has all sixteen.

**It's only tested** that the cells climb slopes and divide at junctions, that the right places are
found as dead ends, and that every cell that climbs into one is counted. All that the page draws, and
all that its controls do, is only tested too. [Only tested](#only-tested) has the whole list.

The rest of this file is the fine print.

## Cells

Cells have a random wobble, and glance off walls. They don't divide, die or get in each other's way.

## Conditions

- **Appetite** is None, Quarter, Normal or Fourfold. Every cell has it, even one from the Pipette.
  Cells that don't eat still follow any slope that they touch, such as the edge of newly dug ground.
- **Spread,** which is how fast the attractant seeps, is Quarter, Normal or Double.
- **Crowd,** which is how many cells Release sets down, is 500, 2,000 or 6,000.

The page opens with Normal, Normal and 6,000. They stay as chosen through refills, changes of maze
and the tour, though choosing one stops the tour. They're locked while the dish has cells.

## The notebook

Each run that a person starts, by Release or the Pipette, gets a record, numbered from 1. A run that
the tour starts gets none, whatever is done to it later. A record ends at 5:00, or earlier when the
dish is refilled or replaced, even by the tour.

- **A record keeps** the cells under each fate and the units consumed, for second 0, just after the
  first cells land, and for each whole second after it. Its picture has the maze and the scores as
  at its last whole second, so it leaves out anything that was drawn after that.
- **The list** has the newest record first, and goes on to another page after 25.
- **A share** is of the cells in the dish at that second. The list rounds it to the nearest tenth of
  a percent, but "10% at" goes by the exact share, so 599 of 6,000 reads 10.0% and "never".
- **"Changed at"** gives the clock when Wall, Dig, Reservoir, the Pipette or Undo was first used after
  the first cells landed and before the record ended, even if that use had no effect.
- **The chart** has a line for each ticked record, and new records are ticked. Each line has its
  record's number on it, and a pattern of dashes that the list shows too.
- **Download** saves the ticked records as notebook.csv, oldest first, with a row for each second.
- **Delete** takes away a finished record at once, and its number isn't used again.

Neither drawings nor records outlast a reload. Start over and Another maze discard a drawing at once.
Choosing another maze keeps the drawing, but ends the run.

## Dead ends

A dead end is a part of the maze that has one door and no reservoir. A fresh or refilled maze has no
scores, and if no reservoir can be reached in it, it has no dead ends.

- Counted from its door, a dead end has at least 50 tiles, and at least three quarters of the square
  of the door's width. So a nook isn't one, and nor is the corner of a room.
- Its door can face any way. A post, which is a wall that stands alone and is at most six tiles
  across, doesn't make one door into two.
- It begins six steps past its door, or past the line where its way parts from the others, so it has
  to be deeper than that, and it can take in the outer corner of a wide bend. At a junction it can
  begin farther in, and leave out up to 120 tiles.
- The far end of a room can be a dead end even when the room has a reservoir. It's the part that lies
  past the reservoir, and it gets a label like any other.
- A loop is a dead end when it's found to have one door. The two passages of a loop that hangs from
  one junction can count as one door or as two, depending on how it's reached from the start.
- **A room can still be missed,** wholly or in part, if a wall that's more than a post comes nearer to
  the middle of its door than three eighths of the door's width. That could be a pillar in the
  doorway, a screen just in front of it or behind it, the point of a fork that faces it, or the far
  side of a much narrower passage.

**A cell is fooled** if it's following a slope as it goes into a dead end. A slope that's too faint to
count as climbing fools nobody, so 500 cells with a Quarter appetite can fill a dead end that scores
little or nothing. A gold cell is never fooled.

**A dead end gets its label** once it has fooled a cell, or has been drained without fooling any.
While it has one, faint hatching shows all of its ground, even any that has since been walled over. A
label is moved in from the rim, and up or down from under another label or a notice, so that all of
it can be read. So is the start's mark.

## Strokes and Undo

A stroke is one use of Wall, Dig or Reservoir, from the press to the release, even one that changed
nothing. Undo puts the walls and reservoirs back as they were before the latest stroke, except where
that would break one of the rules below.

- Undo goes back as far as the last 20 strokes. It can take them back after Release or a refill, but
  not once the dish has been replaced. With no stroke to take back, it does nothing.
- It ends a stroke that's still held, and takes that one back. There's no Redo, so holding the keys
  down takes back just one.
- It stops the tour and marks the present record. It never ends a run, changes its clock or its
  conditions, takes back a drop or moves the start.

### What they do to the cells and the start

- **No cell is buried.** A new wall pushes cells aside. Undo sweeps them along the ground that turns
  back into wall, to the nearest ground that stays joined to the start, or failing that, to the
  nearest that stays open. Either way, cells that have nowhere to go are left in a pocket of one tile,
  which a refill keeps.
- **The start stays open.** No wall can be built on it. If the Pipette has moved it onto ground that
  Undo would turn back into wall, the ground within four tiles of it is left.
- **No cell is fooled by them.** One that's already on ground when that becomes a dead end isn't
  fooled by it, and nor is one that's dropped, pushed or swept there. It still counts if it leaves and
  climbs back in. Unless it was dropped there, it also counts if it climbs into a part that was a dead
  end already.
- **A gold cell stays gold,** even if its reservoir is taken back.

### What they do to the attractant

During a run, pouring a reservoir adds attractant, and no other stroke or Undo adds, removes or moves
any.

- **What's covered is sealed in.** That goes for the attractant under a new wall, and for what's left
  in a reservoir that Undo takes back, which stops feeding the maze. It still counts as in the maze or
  in a reservoir until the refill, and what's under a wall comes back if it's dug out.
- **Newly opened ground is otherwise empty.** So ground or a reservoir that was walled over before the
  run began comes back empty, even by Undo.
- **A reservoir that was only topped up stays so** after Undo.

### What they do to the dead ends and their scores

These hold once there are cells in the dish.

- **A wall can make a dead end, but never ends or splits one.** The dead end keeps its label, its
  score, its hatching and its coral cells, and a label that reads 0 stays up too. It goes on counting
  even if it's sealed, filled in or cut off, or if the wall forces the way through it. So cells that
  are on their way to a reservoir can be counted as fooled.
- **Digging or a reservoir can end a dead end,** by reaching it or its doorway. Its label goes, and
  its score comes back if any of the place becomes a dead end again. Nothing else ends one but Undo.
- **When dead ends are joined or split, each score stays with the spot where its label first stood.**
  If that's no longer in a dead end, the score moves to the one that has the most of its old ground.
  So a joined dead end counts every cell that any of its parts fooled, once each. After a split, one
  part has the whole score, and each other part counts the coral cells that were in it.

What Undo does depends on the stroke, and on whether the cells have taken a step since it was let go.

- **Any stroke that's undone before another step** leaves the dead ends, their scores and their
  hatching as they were before it. For one that was drawn before the run, that means at step 0.
- **A Wall that's undone later** leaves no dead end, or part of one, that only that wall made.
- **A Dig or Reservoir that's undone later can leave a dead end that isn't one,** or a real one
  enlarged, until the refill. That's because the walls that Undo puts back end no dead end, just as
  other walls don't. One that they partly or wholly fill in keeps its label and all of its hatching,
  unless none of it is left and it has fooled nobody.

## The proved rules

These are proved, for any walls, cells and conditions, and through every tool, step and Undo that the
page can use. Start with the claims in experiment.stet, tools.stet, undo.stet, history.stet,
rules/dish.stet and notebook/.

1. **Every unit of attractant is in the maze, in a reservoir or consumed.** The three always add
   up to what was poured in, and the figures for the page count each under its own name. During a
   run, no step, wall, digging, drop of cells or Undo changes that total. Pouring a reservoir only
   adds to the reservoirs under the stroke, and a refill starts a new count. Attractant is only
   consumed on a tile that has a cell.
2. **No attractant passes through a wall.** Take any region that walls close off. In each step, what
   it holds and what has been eaten in it add up to the same as before. During a run, no tool moves
   any, and nor does Undo.
3. **No cell passes through a wall,** is ever inside one, or is lost. In a step it goes at most a
   tile across and a tile down, over open ground. A new wall only moves the cells on the tiles that
   its stroke covers, and never through a wall that was already there. No other tool moves a cell.
   Undo only moves those on ground that was wall before the stroke, and none through a wall.
   A drop on open ground lands every cell that the dish has room for, all on the side where it was
   aimed.
4. **Cells have no map.** A step turns and moves each cell by its own crawl, and by nothing else. If
   two mazes have the same walls right around a cell, and the same attractant on its tile and the
   open ones beside it, then with the same luck it turns and moves alike in both. Which way a new
   cell faces is luck alone, and no tool or Undo turns one.
5. **No wall makes a dead end forget a cell.** After a stroke of the Wall tool during a run, all the
   ground of a dead end is still in one, which still counts every cell that it did. No step takes a
   cell off a score either. Nor does Undo, unless it takes away a wall, brings back a reservoir or
   comes before another step.
6. **No score counts a cell twice.** The figures count each cell once too, under its own fate.
7. **Keeping score never affects the cells or the attractant.** A step leaves the dish just as it
   would be with nobody watching, and neither finding the dead ends nor following a cell changes it.
   Nor does keeping records, since the compiler only lets the notebook read an experiment.
8. **A maze is even until its cells are released,** whatever is drawn in it.
9. **The maze that's given to the picture has the same walls as the one that the cells crawl in.**
   The Wall tool never removes one, and Dig and Reservoir never add one.
10. **A run keeps its conditions, and with no appetite nothing is consumed.**
11. **Each second of a record has exactly the figures that the dish had** at the step that began that
    second: the cells under each fate, and the units consumed. Adding a second changes no earlier one.
12. **Nothing alters a record once it has ended,** short of deleting it, which removes no other. None
    goes past 5:00, and no number is used twice.
13. **Until there are cells, a stroke and then Undo leave the maze exactly as it was.** Undo takes
    back the latest stroke first, and goes back as far as the last 20.
14. **Undo never ends a run, or changes its clock or its conditions,** the number of its cells or its
    start. It puts the walls back as they were, except where that would bury a cell or the start.
    During a run it puts the reservoirs back where they were, but refills none, and one that it takes
    away stops feeding the maze.
15. **A cell is fooled only by climbing into a dead end, and never by a stroke.** In a step, a score
    only gains a cell that's climbing, and that has just crawled into a dead end or into an older part
    of one. No stroke or drop makes any score count a cell that none did, and Undo can only bring back
    one that was counted before the stroke.
16. **Undo before another step restores the dead ends exactly,** and each still counts every cell that
    it did before the stroke. That's for a stroke that was made during the run, when Undo leaves the
    maze just as it was last surveyed.

### Where the proofs stop

- They stop at the experiment, its report and the notebook. What lab.stet, the views, the download
  and the shaders do with those is only tested.
- So it's only tested that the page begins, marks and ends a record when it should, and hands the
  notebook every second at any speed. That none was skipped is checked each time one is added.
- It's also only tested that the page notes each stroke, its release and each refill, forgets the
  strokes when the dish is replaced, and keeps a drawing without those that were taken back.
- Rules 2 and 3 are proved for walls that wholly close a region off. Where a wall has a way around
  it, a crawling cell is still proved not to hop it. It isn't proved that attractant never crosses
  such a wall, or that a drop, a new wall or Undo never carries a cell across one.
- Rule 5 relies on the page finding the dead ends again after each stroke, which is only tested.
- Rules 5, 6 and 15 don't say that a score is right. Which places are dead ends, which of their parts
  are older, and that every cell that climbs in is counted, are only tested. So are which cells are
  coral, and what digging, pouring or a later Undo does to a score. It's proved that each dead end on
  the page's list has a label with its score once it has fooled a cell, and that none is found over a
  reservoir. For a room that's found from its door, that's because it's checked every time.
- The proofs are about calls that return. Indexes and sums that aren't proved safe are checked at run
  time, and a failed check is a panic.

## Only tested

A dish in which nothing moved would keep all of those rules. So these are tested:

- that attractant spreads alike in all directions, that a thin wall stops it even if there's a way
  around, and that reservoirs top it up until they run dry;
- that cells climb slopes, leave stragglers, pass shallow dead ends by and are fooled by deep ones;
- that a front divides evenly between two arms that are alike, whichever way they face;
- what each condition does to a run in Doorways, and that cells with no appetite follow a dug slope.
  The tests of how a crowd behaves otherwise use the opening conditions, apart from one fork that's
  tried with every spread and every appetite that eats, and a faint slope in Mirage;
- that a wall has no holes, and that two places look joined in the picture just when they are;
- that each tool does its job where it's used, that a drop spreads out, and that the start stays open;
- that Undo sweeps cells to the nearest ground that's joined to the start, or else to the nearest,
  leaves a pocket only where there's none, and keeps the start open;
- what Undo does to labels, hatching and fates, and that an undone Wall leaves no dead end behind;
- that each ready-made maze has a way to a reservoir, and that with seed 1, Doorways and Rings give
  exactly their known figures;
- that the right dead ends are found. In generated street maps, they're compared with ones that are
  worked out from the streets alone, and in boxes and round rooms at any angle, with the outlines that
  they were drawn from. In random drawings, a plain walk checks that they can be reached, and that
  none is on the way to anywhere else;
- which cells count as fooled, that labels stay up and fooled cells stay coral when a wall is drawn,
  and what digging and reservoirs do to a score;
- that the labels, the hint and the notice are whole, in windows from a small phone's to a laptop's;
- the picture, the labels and their hatching, the figures, the controls, and the notebook's list,
  pictures, chart and download, in a browser whose GPU is drawn in software.
  Its speed on a real GPU hasn't been measured.

## The code

It's all in site/src. The simulation runs on the CPU in whole numbers, and the GPU only draws.

| Where | What's there |
|-|-|
| rules/ | These are the walls, the attractant, the cells and the conditions. Start with dish.stet. |
| mazes/ | These are round strokes, and the mazes that are made of them. |
| survey/ | This is the observer's side. survey.stet finds the dead ends, and atlas.stet keeps them through a run. census.stet counts the cells that they fool. |
| experiment.stet | This ties those three together. tools.stet works on it, and report.stet reads its figures. |
| undo.stet, history.stet | The first takes a stroke back, and the second keeps the strokes. |
| notebook/ | These are the records, their spreadsheet and the layout of their chart. |
| picture/ | These are the shaders. |
| page/, lab.stet | These are the views and their state. |

Tests stand beside the file that they're about. strokes.tests has what drawing does to the scores, and
page/undo.tests has Undo on the page. Tests share the helpers in bench.tests and edits.tests, and
those that open the page share the ones in helpers.tests.

The page uses Stet's look, tabs, tooltips, shortcuts and icons, and extra/data_table for the records.
Their ticks are the notebook's own and not the table's selection, since a new record is ticked. The
figures are legends for two bars, and not a table. The page leaves out extra/zoomable and
extra/gestures, because a drag here draws, and the magnifier gives the close view. It leaves out
extra/panes, because its columns rearrange to suit the window. Stet has no part for charts.
