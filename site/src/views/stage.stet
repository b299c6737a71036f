import ../rules/ribbons { ribbon }
import ../rules/svg { point_list, view_box }
import ../state/commands
import ../state/controls
import ../state/gestures
import ../state/viewport
import ./figure { Area, Strokes }
import ./knobs { LinkKnob, PullKnob }
import ./scenery { Scenery }
import ./xray { XRay }

pub view Stage() {
  live visible = viewport.camera.visible()

  task measure { await viewport.follow_stage_size() }

  <svg
    id="stage"
    viewBox={view_box(@visible)}
    role="group"
    aria-label="The parade"
    class="tool-{controls.tool.name}"
    stroke-width={viewport.camera.line_width()}
    class.pulling={gestures.is_pulling}
    on.pointerdown={gestures.press(event)}
    on.pointermove={gestures.move(event)}
    on.pointerup={gestures.release(event)}
    on.pointercancel={gestures.lose_pointer(event)}
  >
    <Scenery visible={@visible}/>
    if commands.shows_xray { <XRay scene={viewport.shown}/> }
    for id in viewport.shown.figures.keys() {
      <g class="figure" data-figure={id}>
        <Strokes strokes={viewport.shown.pose(id).all_strokes()}/>
      </g>
    }
    for i, link in viewport.shown.links key i {
      <g class="ribbon"><Strokes strokes={ribbon(viewport.shown, link)}/></g>
    }
    match controls.tool {
      :draw => <Sketching/>
      :erase => {}
      :pull => for handle in gestures.handles { <PullKnob handle={handle}/> }
      :link => for handle in gestures.handles { <LinkKnob handle={handle}/> }
    }
  </svg>
}

// The boxes show which strokes have been taken as one figure.
view Sketching() {
  for id, figure in viewport.shown.figures {
    <Area
      class="outline"
      class.current={id == controls.current and not controls.is_starting_figure}
      bounds={figure.bounds().padded(20)}
      rx="24"
    />
  }
  <polyline
    id="trail"
    class="crayon"
    points={point_list(gestures.trail)}
    stroke={controls.ink.color}
  />
}
