// Keeps the camera on the scene.
import page
import ../rules/camera { Camera }
import ./sketchbook

pub var camera = Camera {}

pub fn follow_stage_size() {
  await page.watch_rect("#stage", found => {
    rect = found else return
    @camera = Camera { width: rect.width, height: rect.height }
    @camera.scale = @camera.scale_to_show(sketchbook.scene.bounds())
  })
}
