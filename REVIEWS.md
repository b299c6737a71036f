# Reviews

## 2027-01-08, of 9d19dc1

Points are (x, y), with y up from the ground and 300 to a meter. Each item is one black stroke, on a
blank page, with New figure before each figure. Person A and Big are as in the Same height ticket: A is
a stick person 250 tall with its feet at 0, and Big is twice that. Both bugs were drawn with the mouse
on the built page, in Chromium at 1280 by 800.

### Bug 1. A repeated mark that's over 40 cm wide comes apart

**Input.** A totem pole. Its rails are (-85, 0) (-85, 460) and (85, 0) (85, 460). At each height y of
100, 230 and 360 there's a face: an oval 140 wide and 110 tall about (0, y), dots at (-20, y + 15) and
(20, y + 15), and a smile (-25, y - 15) (0, y - 30) (25, y - 15). Pull it by 600, with Page Up twice.

**Right answer.** Every face has its two eyes and its smile, where they were drawn in it. SPEC.md says
that marks are always added as whole copies, and that detail keeps its shape. README.md limits a mark's
height and not its width. With ovals 110 wide, the page does give eight whole faces.

**What it did.** It shows eight ovals, but seven pairs of eyes and seven smiles, out of step with them.
The faces that were drawn break up too: the bottom one has no eyes, and the top one no smile. In the
upper half, the smiles are above the eyes. It's wrong at 39 of the 40 pulls that the arrow keys give.

**The same with drawers.** A box from (-95, 0) to (95, 260), and at heights 50, 130 and 210 a drawer
that's 150 wide and 64 tall, with a knob of radius 8 at its center. Pulled by 60, it has three drawers
and four knobs. The middle drawer has none inside it, and one on each of its edges. Drawers 120 wide are
right at all 40 pulls, and those 122 wide aren't.

### Bug 2. A person who's linked to a ball on the grass floats, and the ball stretches

**Input.** Person A, and a ball, which is a circle of radius 40 about (150, -10). It's on the green
grass beside A, and reaches 27 pixels lower than A's feet. Link them, and pull by 600.

**Right answer.** A's feet stay at 0, it grows to 850, and the ball is unchanged and 600 higher, as
when the ball is 10 higher. SPEC.md says that detail keeps its shape as long as any plain slice can
stretch. README.md says that a ball "is lifted whole if a friend has anything but detail to stretch",
and that one who stands beside another is held above its ankles. A is on the ground, and isn't held up.

**What it did.** The ribbon is tied to A's foot. A hangs in the air from 600 to 850, no taller, and the
ball is a sausage from -50 to 630. Before the pull, with Big on the page too, Same height is disabled,
though A is half Big's height.

It starts once the ball's bottom is 41 below A's feet, and the grass on a blank page is 97 deep. A
floats in the same way beside a dog that's 41 lower, or a second Person A who's 70 lower (but not 60).

### For the owner to decide

Each of these was seen. They may be deliberate, or within a gap that README.md names.

- **Same height stretches a sun that has rays,** though Help says that it "doesn't stretch a ball or a
  sun". Take a circle of radius 60 about (300, 500), with eight rays from 70 to 120 out, beside A pulled
  by 900. The sun is pulled by 530, and its top and bottom rays become poles. A bird drawn as an M is
  stretched too, from 30 tall to 550.
- **One stray tap can lose the kept drawing.** Draw, press Blank page, tap the paper, press Blank page
  again, and reload. Last drawing brings back the dot, and the drawing is gone for good.
- **Marks whose strokes are side by side may not repeat.** Three identical flowers of five rings each,
  110 apart in a box, gained none. Nor did two of four slightly uneven sets of bows, of two triangles each.
- **The saved picture isn't centered as the window is.** With only the last of a row of 30 on the page,
  the window centers it. The picture is 4610 by 450, with the person in 120 of that at the far right.
- **A long ribbon sags out of view.** Link the ends of a row of 30. The ribbon and its bow sink to -318,
  and the stage ends at -187.
- **A line beyond the paper's edge is flattened.** With A at 19,900, the window shows bare paper past
  the edge. A line drawn from (20300, 100) to (20600, 400) lands upright at x = 20,000, and joins A.

### Tried, with nothing wrong

- About 3,000 random steps with every tool, in windows of 1280 by 800, 360 by 640 and 800 by 390. They
  checked Undo, Redo, reloads, the strokes at their first height, the camera and Same height's rules.
- 1,800 shaky circles under Same height, and as many as the heads of pulled people. All stayed round.
- A change in another tab during a stroke, coming back to a stale tab, full storage (the page says so),
  keys while Help is open, and lifting the mouse or a finger off the stage.
- 400 figures, 600 dots in one figure, heavy coloring in, and 30 figures leveled at 8 m into 33,900
  lines. No step took over two seconds.

### What's called proved

In a scratch copy, `stet prove` still passed with the box round a pick 50 too large, with Copy counting
figures in place of strokes, and with an eraser 100 times as wide. The claims also take the page's word
for what a mark is and where a grip is, which is how both bugs pass them. README.md now says these things.

## 2027-01-08, a second look, of 78bd597

The code is the same as in the review above, and so are the points, Person A and Big. All three bugs were
drawn and tapped with the mouse on the built page, in Chromium at 1280 by 800. They're numbered on from
that review's two, which are still open.

### Bug 3. A roof, a hat or a pair of arms is left out of its figure if another figure is below it

**Input.** Person A. Then New figure, and a house round it: walls that are a box from (-200, 0) to
(200, 330), a door that's a box from (100, 0) to (170, 150), and a roof (-220, 330) (0, 480) (220, 330)
(-220, 330). Drag the left wall up by 600.

**Right answer.** The roof is part of the house, and ends up from 930 to 1080, as it does without A. It
lies right along the top of the walls, and is 80 from A. README.md says that "a stroke joins a figure
that it's inside or within 17 cm of", and gives no exception. Help says that "a line joins the figure
that it touches".

**What it did.** The roof is a third figure. The walls go up through it to 930, and it stays at 330.

**The same with arms.** A at 150. Then New figure, and a grown-up: Big's face and body, legs from
(0, 180) to (-70, 0) and to (70, 0), and arms in one stroke, (-170, 320) (170, 320). The arms cross the
body, but are a figure of their own. Pulled by 600, the body is from 462 to 980, and the arms stay at 320,
across the legs. They do join if A is drawn last, or at 190.

**And with a hat.** A table, (-120, 150) (120, 150), with legs down to 0 at x = -100 and 100. Then New
figure, A drawn 150 up, and a hat (-35, 395) (35, 395) (0, 460) (-35, 395). The hat overlaps A's head,
but is a figure of its own. It joins A if the table is drawn last.

### Bug 4. Two columns of buttons or stripes don't multiply, or their copies cross over

**Input.** Big's face, a coat that's a box from (-80, 100) to (80, 380), and legs from 100 down to 0 at
x = -25 and 25. Its buttons are circles of radius 10, at x = -22 and heights 150, 220 and 290, and at
x = 22 and heights 150, 220 and 286. Pull it by 600, with Page Up twice.

**Right answer.** Both columns gain buttons, straight above one another. Each is three like marks, evenly
spaced on one part, and within all the limits under "What repeats". With the last button at 290, about
two pixels higher, there are 16. There are 17 with the columns at -35 and 35, and the right one alone
gives nine.

**What it did.** It gains none, and the six are spread thinly up the coat. With each height out by up to
4 at random, 17 of 30 such coats gained none. With the columns at -35 and 35, all 30 gained some.

**Crossing over.** Put the columns at -20 and 20, with the right one at heights 154, 216 and 286. The
copies now run from each column to the other, in an X. Two lie on top of each other, at (0, 497) and
(0, 501), where no button was drawn. Stripes on two legs that are 40 apart can do the same, and their
copies hang between the legs.

### Bug 5. With Link or Pull, a press right on one figure's line takes its neighbor

**Input.** This is the scene of the Move ticket's first case. A at -60, A at 60, and an umbrella: a closed
half oval with its rim from (-180, 330) to (180, 330) and its top at 410, and a pole (0, 330) (0, 110).
Choose Link. Tap the right person's body at (60, 140), and then the pole at (0, 200).

**Right answer.** That person is tied to the umbrella. README.md says to link two figures "by tapping
each". The tap is on the pole's ink, and over 30 from any other line. With Move, the same tap picks the
umbrella.

**What it did.** It tied the two people to each other, and left the umbrella loose. Of 16 taps along the
pole from 110 to 260, 14 took the left person. With Pull, a drag from (0, 200) stretches the left person,
and the umbrella stays.

**On a first visit.** Choose Link, tap the child on the left, and tap the umbrella's pole between the two
bows, at (-435, 500). That should untie the child from the umbrella. It ties the child to the girl.

**In a row,** of A at 0, 150 and 300, as Copy spaces them, a drag on the second one's left hand at
(92, 121) pulls the first.

### For the owner to decide

- **A small square head stretches if its figure holds something tall.** README.md names this limit only
  for a big head. A robot's head is a box from (-50, 250) to (50, 350), with eyes and a mouth, on a stick
  body. Pulled by 600, it stays 100 tall. Give the robot a balloon whose top is at 550, and it's 151.
- **Stripes slide off a neck that bends.** Its sides are (-40, 0) (-40, 200) (40, 400) (0, 600) and the
  same 80 to the right, with stripes from side to side at 60 and at every 80 above. Pulled by 600, five of
  the 15 are from 10 to 17 out sideways, so they stick out of one side and miss the other.

### Tried, with nothing wrong

- About 25 other doodles, such as animals, a tree, towers with windows, a fence and a leaning ladder.
- 128 big, low, round heads that were lumpy, left open, overshot or gone round twice. All kept their shape.
- The keys after the focused button is disabled or gone, and moving one figure past another by keyboard.
- A second finger during a stroke, and a touch that's called off.
- The saved picture of the leveled example, whose figures match the stage point for point.
- A save in the older format, which opens. One that's cut short shows the example, and is set aside.
- A row of 30 in a window 390 wide, under a megabyte of scribbles. No step took a second.
