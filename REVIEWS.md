# Reviews

## 2027-01-08, of 9d19dc1

Points are (x, y), with y up from the ground and 300 to a meter. Each item is one black stroke, on a
blank page, with New figure before each figure. Person A and Big are as in the Same height ticket: A is
a stick person 250 tall with its feet at 0, and Big is twice that. Both bugs were drawn with the mouse
on the built page, in Chromium at 1280 by 800.

### Bug 1. A repeated mark that's over 40 cm wide comes apart

**Input.** A totem pole. Its rails are (-85, 0) (-85, 460) and (85, 0) (85, 460). At each height y of
100, 230 and 360 there's a face: an oval 140 wide and 110 tall about (0, y), dots at (-20, y + 15) and
(20, y + 15), and a smile (-25, y - 15) (0, y - 30) (25, y - 15). Pull it by 600, with Page Up twice.

**Right answer.** Every face has its two eyes and its smile, where they were drawn in it. SPEC.md says
that marks are always added as whole copies, and that detail keeps its shape. README.md limits a mark's
height and not its width. With ovals 110 wide, the page does give eight whole faces.

**What it did.** It shows eight ovals, but seven pairs of eyes and seven smiles, out of step with them.
The faces that were drawn break up too: the bottom one has no eyes, and the top one no smile. In the
upper half, the smiles are above the eyes. It's wrong at 39 of the 40 pulls that the arrow keys give.

**The same with drawers.** A box from (-95, 0) to (95, 260), and at heights 50, 130 and 210 a drawer
that's 150 wide and 64 tall, with a knob of radius 8 at its center. Pulled by 60, it has three drawers
and four knobs. The middle drawer has none inside it, and one on each of its edges. Drawers 120 wide are
right at all 40 pulls, and those 122 wide aren't.

### Bug 2. A person who's linked to a ball on the grass floats, and the ball stretches

**Input.** Person A, and a ball, which is a circle of radius 40 about (150, -10). It's on the green
grass beside A, and reaches 27 pixels lower than A's feet. Link them, and pull by 600.

**Right answer.** A's feet stay at 0, it grows to 850, and the ball is unchanged and 600 higher, as
when the ball is 10 higher. SPEC.md says that detail keeps its shape as long as any plain slice can
stretch. README.md says that a ball "is lifted whole if a friend has anything but detail to stretch",
and that one who stands beside another is held above its ankles. A is on the ground, and isn't held up.

**What it did.** The ribbon is tied to A's foot. A hangs in the air from 600 to 850, no taller, and the
ball is a sausage from -50 to 630. Before the pull, with Big on the page too, Same height is disabled,
though A is half Big's height.

It starts once the ball's bottom is 41 below A's feet, and the grass on a blank page is 97 deep. A
floats in the same way beside a dog that's 41 lower, or a second Person A who's 70 lower (but not 60).

### For the owner to decide

Each of these was seen. They may be deliberate, or within a gap that README.md names.

- **Same height stretches a sun that has rays,** though Help says that it "doesn't stretch a ball or a
  sun". Take a circle of radius 60 about (300, 500), with eight rays from 70 to 120 out, beside A pulled
  by 900. The sun is pulled by 530, and its top and bottom rays become poles. A bird drawn as an M is
  stretched too, from 30 tall to 550.
- **One stray tap can lose the kept drawing.** Draw, press Blank page, tap the paper, press Blank page
  again, and reload. Last drawing brings back the dot, and the drawing is gone for good.
- **Marks whose strokes are side by side may not repeat.** Three identical flowers of five rings each,
  110 apart in a box, gained none. Nor did two of four slightly uneven sets of bows, of two triangles each.
- **The saved picture isn't centered as the window is.** With only the last of a row of 30 on the page,
  the window centers it. The picture is 4610 by 450, with the person in 120 of that at the far right.
- **A long ribbon sags out of view.** Link the ends of a row of 30. The ribbon and its bow sink to -318,
  and the stage ends at -187.
- **A line beyond the paper's edge is flattened.** With A at 19,900, the window shows bare paper past
  the edge. A line drawn from (20300, 100) to (20600, 400) lands upright at x = 20,000, and joins A.

### Tried, with nothing wrong

- About 3,000 random steps with every tool, in windows of 1280 by 800, 360 by 640 and 800 by 390. They
  checked Undo, Redo, reloads, the strokes at their first height, the camera and Same height's rules.
- 1,800 shaky circles under Same height, and as many as the heads of pulled people. All stayed round.
- A change in another tab during a stroke, coming back to a stale tab, full storage (the page says so),
  keys while Help is open, and lifting the mouse or a finger off the stage.
- 400 figures, 600 dots in one figure, heavy coloring in, and 30 figures leveled at 8 m into 33,900
  lines. No step took over two seconds.

### What's called proved

In a scratch copy, `stet prove` still passed with the box round a pick 50 too large, with Copy counting
figures in place of strokes, and with an eraser 100 times as wide. The claims also take the page's word
for what a mark is and where a grip is, which is how both bugs pass them. README.md now says these things.
