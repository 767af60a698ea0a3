# Reviews

## 2027-01-09, at fbc719f, after Undo was added

Places are in tiles from the top left of the dish, and "run to 0:09" means until the clock shows
that, and then pause. Each figure below was seen on the page, in Chromium, with the opening
conditions. A control is the same run, with the same luck, but without the stroke.

**Tried on the page, and found sound:** a stroke that's held through Release and a refill, or let go
off the dish; Undo after two fingers, and while Space is held; choosing the maze that's already
shown; 27 records, deleting the only one on the second page, and the download; and 20 Undos in a row
in a comb of 26 walls with 10,000 cells.

**Tried without the page:** about 30,000 sets of one to four random strokes that were made during a
run and then undone, comparing the dead ends or the scores with those from before; and 140 random
sessions of tools, Undo, Release and refills. Nothing panicked, no cell or unit was lost, no score
fell, and no proved rule was seen to break. A real GPU wasn't tried.

### Bugs

**1. A wall makes cells that never went in count as fooled, and Undo leaves them on the label.**

- Input: in Delta, Release and run to 0:09. Draw a Wall from (160, 50) to (160, 62), some 50 tiles
  ahead of the crowd, which shuts off the upper reservoir. Run to 0:10, and Undo.
- Right: the top room's label reads about 1,442, as in the control. README.md says that a cell is
  fooled "if it's following a slope as it goes in". The crowd was already past the new dead end's
  door when the wall was drawn, and about half of it took the other branch.
- Seen: within a quarter of a second the label goes from 1,281 to 3,108 (control: 1,345), and "Fooled,
  in a dead end" from 1,703 to 3,872 (control: 2,109). Undo puts the fates right, at 2,496 fooled in
  the whole dish, but the label still reads 3,108, over a branch that some 1,440 cells have entered.
  At 0:30 it reads 3,108 against the control's 1,630, and the record's picture has it too.
- README.md does let one part of a split dead end keep the whole score. It's the jump that it
  doesn't allow for. If the wall is undone while still paused, the figures match the control's.

**2. A stroke that's undone at once can leave behind a dead end that isn't one, and it goes on
counting.**

- Input: in Doorways, Dig from (109, 64) to (109, 44), which gives the fifth room a second door.
  Release and pause. Draw a Wall from (121, 54) to (121, 72), and Undo. Run to 0:30.
- Right: five labels, as in the control. The walls are as they were, no step was taken in between,
  and the room has two doors again. TICKET.md says that Undo brings the dead ends up to date, and
  README.md that a dead end has one door. Its exceptions are for ground that Undo fills in, and this
  Undo fills in none.
- Seen: a sixth label, "585 fooled", with hatching on the far side of that room. It's in the record's
  picture too, and the fates differ from the control's, though the cells moved just alike.
- It can also enlarge a real one. In the Warren that the page opens on, Release and pause, draw a Wall
  from (116, 27) to (118, 17), Undo, and run to 0:30. The label at (104, 40) reads 977 against 914, and
  "Fooled, in a dead end" 3,378 against 3,314.
- Without the page, undoing a Dig or a Reservoir did the same. With one or two random strokes,
  a dead end gained over 60 tiles in 33 of 400 tries in one Rings, 7 of 400 in that Warren, and none
  in the other mazes as they come.

### For the owner to decide

README.md allows each of these, but they could mislead a student.

- **Undo can carry a crowd to a reservoir that can't be reached.** In Solid block, Dig from (20, 64)
  to (184, 64), Release, run to 0:10, and Undo. No cell had got much past column 130, but most are
  swept into the reservoir's room. At 0:12 the record says that 89.2% arrived, beside the notice that
  no reservoir can be reached. Should cells be swept back toward the start instead?
- **Cells stay arrived at a reservoir that was taken back.** In Doorways, Release, run to 0:01, click
  Reservoir at (20, 64), run to 0:02, and Undo. 5,977 cells stay gold, so none of them can be fooled
  again, and the record says 99.6% arrived. Should Undo take those arrivals back?
- **A reservoir can come back partly empty.** In Doorways, draw a Wall from (192, 50) to (192, 78),
  Release, and Undo. "In reservoirs" is 1,776,000,000 and not 2,304,000,000, though the ticket says
  that reservoirs are as they were. Should Undo refill it, as pouring would?

## 2027-01-09, at 9ad8181, away from Undo

Places and "run to" are as above. The bugs were seen on the page, in Chromium, with the opening
conditions. The two from the last review weren't tried again.

**Tried on the page, and found sound:** a whole round of the tour at fast forward, with no growth in
memory; the shortcuts with nothing focused, on a record's tick and after a Delete; a double click on
Delete; and the layout on a laptop, a tablet and a phone, apart from bug 2.

**Tried without the page:** all 36 sets of conditions in Doorways; building and surveying 600 Warrens
and 600 Rings; 200 shaky walls drawn across a corridor among 10,000 crawling cells, none of which
left a hole; and boxes and round rooms in Open dish, at every 15 degrees, which led to bug 1. Nothing
panicked, and no proved rule was seen to break. A real GPU wasn't tried.

### Bugs

**1. A large room with one narrow door can be no dead end at all, so it fools nobody.**

- Input: in a fresh Open dish, drag one Wall through (150, 58), (150, 34), (90, 34), (90, 94),
  (150, 94) and (150, 70). That's a square room of about 3,100 tiles, with no reservoir and one door
  about 8 tiles wide. Release, and run to 0:40.
- Right: a label of about 1,100, with hatching and coral cells. The room meets README.md's definition
  many times over, and SPEC.md is about "revealing which roomy dead ends fooled them". README.md lets
  a dead end begin beyond a junction at its door, but not vanish. Counted without the page, 1,109
  cells climbed into it before reaching a reservoir.
- Seen: no label and no hatching, and "Fooled, in a dead end" reads 0, with the room packed with
  cells. The record's picture has no score. With the door 7 tiles higher, from (150, 51) to (150, 63),
  the same room reads "1,195 fooled".
- A post in the doorway does it too. Drag a Wall through (100, 58), (100, 34), (160, 34), (160, 94),
  (100, 94) and (100, 70), and the room reads "1,331 fooled" at 0:30. Click Wall at (98, 64) as well,
  before Release, and there's no label and 0 fooled. About as many arrive, 44.2% against 44.0%.
- So does a slant. A box that's open toward the start, through (95, 84), (155, 84), (155, 44) and
  (95, 44), reads "659 fooled" at 0:30. Turned by 30 degrees, through (109, 96), (161, 66), (141, 32)
  and (89, 62), it has no label and 0 fooled, though about 600 cells climb into it. Without the page,
  that box was missed at 7 of 24 angles, and round rooms of six shapes were all missed when the door
  faced straight away from the start.

**2. A label near the rim loses its first digits, so on a phone 3,027 reads as 27.**

- Input: in a window of 375 by 667, choose Solid block. Dig from (20, 64) to (184, 64), and then
  through (50, 64), (50, 7) and (150, 7). Release, and run to 0:20.
- Right: "3,027 fooled", which is the score, and is what the label's text says.
- Seen: the dish's edge cuts the label off, and it shows "27 fooled", with only a sliver of the 0.
  At 390 by 844 it shows ",027 fooled". At 1366 by 768 that label is whole, but one on a passage dug
  through (20, 64), (4, 64) and (4, 124) loses half of its first digit.

### For the owner to decide

These were counted without the page.

- **A crowd on a gentle slope counts as straggling, and mostly isn't fooled.** In Mirage, with a
  Quarter appetite and 500 cells, 368 are in the hall's dead end at 1:00, against 7 with no appetite.
  So the slope led them there, but the label reads 43, and "Climbing a slope" was 0 at each of four
  looks. A student who compares conditions would conclude that the hall hardly fooled them. Should
  what counts as climbing depend on the conditions?
- **A gold cell is never fooled, and README.md doesn't say so.** It says that a cell is fooled "if
  it's following a slope as it goes in". In Doorways, by 1:00, 445 cells that had been to the reservoir
  had climbed into the last room, whose label of 1,053 leaves them out. Is that meant?
