import ../rules/geometry { Bounds }
import ../rules/scene { Scene }
import ../rules/stroke { Ink }
import ../state/band
import ../state/controls

// Rocks what's in it during a parade. All of a troupe rocks about one point and to one beat, so
// that nobody lets go.
pub view Marcher(scene: Scene, figure: Int, children: view(), ...g) {
  troupe = scene.troupe(figure)
  pivot = troupe.sum(id => scene.figures[id].bounds().center().x) / troupe.size
  <g
    class.marching={controls.is_parading}
    class.offbeat={troupe.sum() % 2 == 1}
    style.transform-origin="{pivot}px 0"
    ...
  >
    children()
  </g>
}

// The confetti and the music last for as long as this is drawn.
pub view Festivities(visible: Bounds) {
  task music { await band.play() }

  size = visible.height() / 60

  <g aria-hidden="true">
    for i in 0..48 {
      <rect
        class="confetti"
        x={visible.left + visible.width() * i / 48}
        y={-visible.top - size * 8}
        width={size}
        height={size / 2}
        fill={Ink.all[1 + i % 7].color}
        style.animation-duration="{4000 + i * 737 % 3000}ms"
        style.animation-delay="{-(i * i * 613 % 7000)}ms"
      />
    }
  </g>
}
