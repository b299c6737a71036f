// Keeps the camera on the scene, and eases the figures on and off their stilts.
import page
import ../rules/camera { Camera }
import ../rules/geometry { Bounds }
import ./sketchbook

// How long the camera takes to get most of the way. It's gentle during a pull, or a figure would
// shoot up to its limit as soon as it reached the top of the stage.
const brisk_ms = 90.0
const gentle_ms = 260.0

var easing_ms = brisk_ms
pub var camera = Camera {}
var framed = sketchbook.scene.bounds()
var wanted_middle = 0.0

// This goes from 0, where everyone is as they were drawn, to 1, where they're as they were pulled.
var standing = 1.0
var wanted_standing = 1.0

live percent_standing = (@standing * 100.0).round().to_int_clamped(0, 100)
pub live shown = sketchbook.scene.lowered(@percent_standing)

live wanted_scale = @camera.scale_to_show(@framed, @wanted_middle)

pub live is_moving = @camera.scale != @wanted_scale
  or @camera.middle != @wanted_middle
  or @standing != @wanted_standing

// Frames everyone as they'll be once they're on their stilts, or off them.
pub fn reframe() {
  is_off_stilts = @wanted_standing == 0.0
  @framed = sketchbook.scene.lowered(if is_off_stilts { 0 } else { 100 }).bounds()
  @easing_ms = brisk_ms

  // The paper doesn't slide away from someone who's working on it, unless that shows it larger.
  is_at_work = is_off_stilts and not sketchbook.scene.figures.is_empty()
  closest = @camera.scale_to_show(@framed, @camera.middle_to_show(@framed))
  if not is_at_work or closest < @wanted_scale { center() }
}

pub fn center() { @wanted_middle = @camera.middle_to_show(@framed) }

// The camera only backs away during a pull. Coming closer would move the figure under the pointer.
pub fn make_room_for(bounds: Bounds) {
  @framed = @framed.joined(bounds)
  @easing_ms = gentle_ms
}

pub fn stand(is_on_stilts: Bool) {
  @wanted_standing = if is_on_stilts { 1.0 } else { 0.0 }
}

pub fn settle() {
  @camera.scale = @wanted_scale
  @camera.middle = @wanted_middle
  @standing = @wanted_standing
}

pub fn follow_stage_size() {
  await page.watch_rect("#stage", found => {
    rect = found else return
    @camera = Camera { width: rect.width, height: rect.height }
    reframe()
    settle()
  })
}

task glide {
  run while @is_moving

  if Window.matches_media("(prefers-reduced-motion: reduce)") and @easing_ms == brisk_ms {
    return settle()
  }

  var last_frame = await Window.next_frame()
  loop {
    now = await Window.next_frame()
    share = 1.0 - ((last_frame - now) / @easing_ms).exp()
    last_frame = now
    @camera.scale = approach(@camera.scale, @wanted_scale, share)
    @camera.middle = approach(@camera.middle, @wanted_middle, share, near: 0.5)
    @standing = approach(@standing, @wanted_standing, share)
  }
}

fn approach(from: F64, to: F64, share: F64, near: F64 = 0.002) -> F64 {
  if (to - from).abs() < near { to } else { from + (to - from) * share }
}
