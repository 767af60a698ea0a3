# Eating the Way Forward

A maze is filled evenly with something that cells like, so at first there's no slope to follow. Six
thousand cells eat what's around them, and that makes one. More seeps back from a long passage or a
large room than from a short dead end, so the crowd mostly passes the short ones by, divides at the
junctions, and is fooled by the roomy ones.

    stet run     # serves it at http://127.0.0.1:8080, for a browser that has WebGPU
    stet prove   # proves the rules
    stet test    # runs the tests, some of them in Chromium

## What you can do

Left alone, the page tours five mazes. Blue is attractant, and it turns violet and then black as
it's eaten. Cells are bright green while they climb a slope, teal as stragglers, coral in a dead end
that fooled them, and gold once they've reached a reservoir. Each dead end keeps its score.

- **Draw** with Wall, Dig and Reservoir (keys 1 to 3), in any maze or in one of two blank ones,
  before the cells are released or while they crawl.
- **Drop** 1,000 cells anywhere with the Pipette (4), up to 10,000 in all. The first drop into a
  fresh maze moves its start.
- **Follow** a cell (5). The magnifier shows it, and what it feels at its front and back edges.
- **Release** or refill (R), pause (P) and fast forward (F). Drawings last until the page is closed.

## The rules

These are proved, for any walls and any cells. The claims are in site/src/rules, and those about
scores in site/src/survey and experiment.stet.

1. **Every unit of attractant is in the maze, in a reservoir or consumed.** The three always add
   up to what was poured in, and so do the figures that are counted for the page. During a run, no
   step, wall or digging changes that total. Pouring a reservoir adds to it, and a refill starts a
   new count. Attractant is only consumed on a tile that has a cell, and a new dish has the same
   level on every open tile.
2. **No attractant passes through a wall.** Take any region that walls close off. In each step, what
   it holds and what has been eaten in it add up to the same as before.
3. **No cell passes through a wall,** is ever inside one, or is lost in a step. That includes the
   cells that a new wall pushes aside.
4. **Cells have no map.** If two mazes have the same walls right around a cell, and the same attractant
   on its tile and the open ones beside it, then with the same luck it turns and moves alike in both.
5. **No wall makes a dead end forget a cell.** When a maze has only gained walls, every tile of a
   dead end is still in one, which still counts each cell that it did. No step takes a cell off a
   score either.
6. **No score counts a cell twice.** It's a count of the cells that the dead end has fooled.
7. **Keeping score never affects the cells or the attractant.** A step leaves the dish just as it
   would be with nobody watching, and finding the dead ends doesn't change it.

A dish in which nothing moved would keep all of those. So these are **only tested**:

- that attractant spreads alike in all directions, and that reservoirs top it up until they run dry;
- that cells climb slopes, leave stragglers, pass shallow dead ends by and are fooled by deep ones;
- that each ready-made maze has a way to a reservoir, and that dead ends are found and scored;
- that the Wall tool only adds walls, that labels stay up and fooled cells stay coral when it's used,
  and what digging and reservoirs do to a score;
- that the walls that are drawn are the ones that the rules use, and that a maze stays even until
  its cells are released, after random uses of the tools;
- the picture, the labels, the figures and the controls, in a browser whose GPU is drawn in software.
  Its speed on a real GPU hasn't been measured.

## Where the brief was silent

- Cells have a random wobble, glance off walls, and don't divide, die or get in each other's way.
- A wall that's built during a run seals in the attractant under it, which still counts as in the maze
  or in its reservoir, and comes back if it's dug out. Newly dug ground is otherwise empty. A cell that
  can't be pushed aside is left in a pocket. No wall can be built on the start.
- A dead end is a part of the maze that has one door and no reservoir. A cell is fooled if it follows
  a slope some way in.

## Drawing during a run

A fresh or refilled maze has no scores, and if no reservoir can be reached, it has no dead ends.
Once there are cells in the dish:

- **A wall can make a dead end, but never ends or splits one.** It keeps its label, its score and its
  coral cells, and goes on counting, even if it's sealed, filled in or cut off, or if the wall forces
  the way through it. A label that reads 0 when a wall is drawn stays up too.
- **Only digging or a reservoir ends one,** by reaching it or its doorway. Its label goes, and its
  score comes back if any of the place becomes a dead end again.
- **When dead ends are joined or split, each score stays with the spot where its label first stood.**
  If that's no longer in a dead end, the score moves to the one that has the most of its old ground.
  So a joined dead end counts every cell that any of its parts fooled, once each. After a split, one
  part has the whole score, and each other part counts the coral cells that were in it.

## The code

It's all in site/src. The simulation runs on the CPU in whole numbers, and the GPU only draws.

| | |
|-|-|
| rules/ | walls, attractant and cells. Start with dish.stet |
| mazes/ | round strokes, and the mazes that are made of them |
| survey/ | the observer's side: dead ends, their scores, each cell's fate, and the magnifier's choice |
| picture/ | the shaders |
| page/, lab.stet | the views and their state. experiment.stet ties the rest together |

The page uses Stet's look, tabs, tooltips, shortcuts and icons. It leaves out extra/zoomable and
extra/gestures, because a drag here draws, and the magnifier gives the close view. It leaves out
extra/data_table because its figures are legends for two bars, with nothing to sort or filter.
