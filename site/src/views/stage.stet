import ../rules/ribbons { ribbon }
import ../rules/svg { point_list, view_box }
import ../state/commands
import ../state/controls
import ../state/gestures
import ../state/viewport
import ./figure { Area, Strokes }
import ./knobs { LinkKnob, PullKnob }
import ./parade { Festivities, Marcher }
import ./scenery { Scenery }
import ./xray { XRay }
import ../rules/scene { Scene }

pub view Stage() {
  live visible = viewport.camera.visible()

  task measure { await viewport.follow_stage_size() }

  <svg
    id="stage"
    viewBox={view_box(@visible)}
    role="group"
    aria-label="The parade"
    class="tool-{controls.tool.name}"
    stroke-width={viewport.camera.line_width()}
    class.pulling={gestures.is_pulling}
    on.pointerdown={gestures.press(event)}
    on.pointermove={gestures.move(event)}
    on.pointerup={gestures.release(event)}
    on.pointercancel={gestures.lose_pointer(event)}
  >
    <Scenery visible={@visible} is_passing={controls.is_parading}/>
    if controls.is_parading { <Festivities visible={@visible}/> }
    if commands.shows_xray { <XRay scene={viewport.shown}/> }
    <Figures scene={viewport.shown}/>
    match controls.tool {
      :draw => <Sketching/>
      :erase => {}
      :pull => for handle in gestures.handles { <PullKnob handle={handle}/> }
      :link => for handle in gestures.handles { <LinkKnob handle={handle}/> }
    }
  </svg>
}

view Figures(scene: Scene) {
  for id in scene.figures.keys() {
    <Marcher scene={scene} figure={id} class="figure" data-figure={id}>
      <Strokes strokes={scene.pose(id).all_strokes()}/>
    </Marcher>
  }
  for i, link in scene.links key i {
    <Marcher scene={scene} figure={link.first.figure} class="ribbon">
      <Strokes strokes={ribbon(scene, link)}/>
    </Marcher>
  }
}

// The boxes show which strokes have been taken as one figure.
view Sketching() {
  for id, figure in viewport.shown.figures {
    <Area
      class="outline"
      class.current={id == controls.current and not controls.is_starting_figure}
      bounds={figure.bounds().padded(20)}
      rx="24"
    />
  }
  <polyline
    id="trail"
    class="crayon"
    points={point_list(gestures.trail)}
    stroke={controls.ink.color}
  />
}
