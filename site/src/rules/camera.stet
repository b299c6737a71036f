// Which part of the world is on the stage. The ground stays at the bottom, so the camera only backs
// away and slides sideways.
import ./geometry { Bounds, Point }

const side_margin = 20.0  // In pixels.

// The camera never comes closer than it takes to show this much.
const smallest_view = Bounds { left: -400, right: 400, bottom: 0, top: 900 }

// The stage's size is in pixels, and `scale` is how many of the world's units there are to each.
// `middle` is the x that's in the middle of the stage.
pub data Camera { width: F64 = 1280.0, height: F64 = 660.0, scale: F64 = 2.0, middle: F64 = 0.0 }

fn Camera.ground_depth(self) -> F64 { min(@height / 10.0, 52.0) }

// The pixels that are left for a knob above the tallest figure.
fn Camera.headroom(self) -> F64 { (@height / 7.0).clamp(64.0, 92.0) }

// A wide drawing is centered. A narrow one stays where it was drawn, if a blank page reaches it.
pub fn Camera.middle_to_show(self, bounds: Bounds) -> F64 {
  is_on_blank_page = @scale_to_show(Bounds { ..bounds, bottom: 0, top: 0 }, 0.0)
    <= @scale_to_show(smallest_view, 0.0)
  if bounds.width() <= smallest_view.width() and is_on_blank_page { return 0.0 }
  F64(bounds.left + bounds.right) / 2.0
}

pub fn Camera.scale_to_show(self, bounds: Bounds, middle: F64) -> F64 {
  shown = bounds.joined(smallest_view)
  reach = max(middle - F64(bounds.left), F64(bounds.right) - middle)
  across = max(reach, F64(smallest_view.right)) / max(@width / 2.0 - side_margin, 60.0)
  above = F64(shown.top) / max(@height - @ground_depth() - @headroom(), 60.0)
  below = F64(-shown.bottom) / max(@ground_depth(), 10.0)
  max(across, max(above, below))
}

// The point that's x and y pixels from the stage's top left corner, or the nearest one on the
// stage.
pub fn Camera.point_at(self, x: F64, y: F64) -> Point {
  (across, down) = (x.clamp(0.0, @width), y.clamp(0.0, @height))
  Point.nearest(
    @middle + (across - @width / 2.0) * @scale,
    (@height - @ground_depth() - down) * @scale,
  )
}

pub fn Camera.visible(self) -> Bounds {
  Bounds.around([@point_at(0.0, 0.0), @point_at(@width, @height)])
}

// Lines are drawn thicker from far away, so that they don't fade to hairs.
pub fn Camera.line_width(self) -> F64 { (@scale * 2.2).clamp(9.0, 12.0) }
