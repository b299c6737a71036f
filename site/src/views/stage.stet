import ../rules/ribbons { ribbon }
import ../rules/svg { point_list, view_box }
import ../state/commands
import ../state/controls
import ../state/gestures
import ../state/viewport
import ./figure { Area, Lines, Tints }
import ./knobs { LinkKnob, PullKnob }
import ./parade { Festivities, Marcher }
import ./scenery { Scenery }
import ./xray { XRay }
import ../rules/scene { Scene }

pub view Stage() {
  live visible = viewport.camera.visible()

  task measure { await viewport.follow_stage_size() }

  <svg
    id="stage"
    viewBox={view_box(@visible)}
    role="group"
    aria-label="The parade"
    class="tool-{controls.tool.name}"
    stroke-width={viewport.camera.line_width()}
    class.pulling={gestures.is_pulling}
    on.pointerdown={gestures.press(event)}
    on.pointermove={gestures.move(event)}
    on.pointerup={gestures.release(event)}
    on.pointercancel={gestures.lose_pointer(event)}
  >
    <Scenery visible={@visible} is_passing={controls.is_parading}/>
    if controls.is_parading { <Festivities visible={@visible}/> }
    if commands.shows_xray { <XRay scene={viewport.shown}/> }
    <Figures scene={viewport.shown}/>
    match controls.tool {
      :draw => <Sketching/>
      :erase => {}
      :pull => for handle in gestures.handles { <PullKnob handle={handle}/> }
      :link => for handle in gestures.handles { <LinkKnob handle={handle}/> }
    }
  </svg>
}

// Everyone's tints go first, so that none of them hides a line.
view Figures(scene: Scene) {
  posed = scene.figures.keys().map(id => (id, scene.pose(id).all_strokes()))

  for (id, strokes) in posed key id {
    <Marcher scene={scene} figure={id} class="tints" data-tints={id}>
      <Tints strokes={strokes}/>
    </Marcher>
  }
  for (id, strokes) in posed key id {
    <Marcher scene={scene} figure={id} class="figure" data-figure={id}>
      <Lines strokes={strokes}/>
    </Marcher>
  }
  for i, link in scene.links key i {
    strokes = ribbon(scene, link)
    <Marcher scene={scene} figure={link.first.figure} class="ribbon">
      <Tints strokes={strokes}/>
      <Lines strokes={strokes}/>
    </Marcher>
  }
}

// The boxes show which strokes have been taken as one figure.
view Sketching() {
  for id, figure in viewport.shown.figures {
    <Area
      class="outline"
      class.current={id == controls.current and not controls.is_starting_figure}
      bounds={figure.bounds().padded(20)}
      rx="24"
    />
  }
  <polyline
    id="trail"
    class="crayon"
    points={point_list(gestures.trail)}
    stroke={controls.ink.color}
  />
}
