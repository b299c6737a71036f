import ../rules/svg { view_box }
import ../state/gestures
import ../state/sketchbook
import ../state/viewport
import ./figure { Strokes }
import ./knobs { PullKnob }
import ./scenery { Scenery }

pub view Stage() {
  live visible = viewport.camera.visible()

  task measure { await viewport.follow_stage_size() }

  <svg
    id="stage"
    viewBox={view_box(@visible)}
    role="group"
    aria-label="The parade"
    class.pulling={gestures.is_pulling}
    on.pointerdown={gestures.press(event)}
    on.pointermove={gestures.move(event)}
    on.pointerup={gestures.release(event)}
    on.pointercancel={gestures.lose_pointer(event)}
  >
    <Scenery visible={@visible}/>
    for id in sketchbook.scene.figures.keys() {
      <g class="figure" data-figure={id}>
        <Strokes strokes={sketchbook.scene.pose(id).all_strokes()}/>
      </g>
    }
    for handle in gestures.handles { <PullKnob handle={handle}/> }
  </svg>
}
