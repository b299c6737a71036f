import ../rules/svg { view_box }
import ../state/sketchbook
import ../state/viewport
import ./figure { Strokes }
import ./scenery { Scenery }

pub view Stage() {
  live visible = viewport.camera.visible()

  task measure { await viewport.follow_stage_size() }

  <svg id="stage" viewBox={view_box(@visible)} role="group" aria-label="The parade">
    <Scenery visible={@visible}/>
    for id in sketchbook.scene.figures.keys() {
      <g class="figure" data-figure={id}>
        <Strokes strokes={sketchbook.scene.pose(id).all_strokes()}/>
      </g>
    }
  </svg>
}
