// Keeps the camera on the scene.
import page
import ../rules/camera { Camera }
import ../rules/geometry { Bounds }
import ./sketchbook

pub var camera = Camera {}
var framed = sketchbook.scene.bounds()

live wanted_scale = @camera.scale_to_show(@framed)
pub live is_moving = @camera.scale != @wanted_scale

pub fn frame(bounds: Bounds) { @framed = bounds }

// The camera only backs away during a pull. Coming closer would move the figure under the pointer.
pub fn make_room_for(bounds: Bounds) { @framed = @framed.joined(bounds) }

pub fn settle() { @camera.scale = @wanted_scale }

pub fn follow_stage_size() {
  await page.watch_rect("#stage", found => {
    rect = found else return
    @camera = Camera { width: rect.width, height: rect.height }
    settle()
  })
}

task glide {
  run while @is_moving

  var last_frame = await Window.next_frame()
  loop {
    now = await Window.next_frame()
    share = 1.0 - ((last_frame - now) / 90.0).exp()
    last_frame = now
    @camera.scale = approach(@camera.scale, @wanted_scale, share)
  }
}

fn approach(from: F64, to: F64, share: F64) -> F64 {
  if (to - from).abs() < 0.002 { to } else { from + (to - from) * share }
}
