import ../rules/ribbons { ribbon }
import ../rules/stroke { Stroke }
import ../rules/svg { point_list, view_box }
import ../state/commands
import ../state/controls
import ../state/gestures
import ../state/viewport
import ./figure { Area, Lines, Tints }
import ./knobs { LinkKnob, PickKnob, PullKnob }
import ./parade { Festivities, Marcher }
import ./scenery { Scenery }
import ./xray { XRay }
import ../rules/scene { Scene }

pub view Stage() {
  live visible = viewport.camera.visible()

  task measure { await viewport.follow_stage_size() }

  <svg
    id="stage"
    viewBox={view_box(@visible)}
    role="group"
    aria-label="The parade"
    class="tool-{controls.tool.name}"
    stroke-width={viewport.camera.line_width()}
    class.pulling={gestures.is_pulling}
    on.pointerdown={gestures.press(event)}
    on.pointermove={gestures.move(event)}
    on.pointerup={gestures.release(event)}
    on.pointercancel={gestures.lose_pointer(event)}
  >
    <Scenery visible={@visible} is_passing={controls.is_parading}/>
    if controls.is_parading { <Festivities visible={@visible}/> }
    if commands.shows_xray { <XRay scene={viewport.shown}/> }
    <Figures scene={viewport.shown}/>
    match controls.tool {
      :draw => <Sketching/>
      :erase => {}
      :move => <Arranging/>
      :pull => for knob in gestures.knobs { <PullKnob knob={knob}/> }
      :link => for knob in gestures.knobs { <LinkKnob knob={knob}/> }
    }
  </svg>
}

// Everyone's tints go first, so that none of them hides a line.
view Figures(scene: Scene) {
  posed = scene.figures.keys().map(id => (id, scene.pose(id).all_strokes()))
  picked = posed.flat_map(((id, strokes)) => controls.pick.among(id, strokes))

  for (id, strokes) in posed key id {
    <Marcher scene={scene} figure={id} class="tints" data-tints={id}>
      <Tints strokes={strokes}/>
    </Marcher>
  }
  <Glow class="glow-edge" strokes={picked} pixels={13.0}/>
  <Glow class="glow" strokes={picked} pixels={8.0}/>
  for (id, strokes) in posed key id {
    <Marcher scene={scene} figure={id} class="figure" data-figure={id}>
      <Lines strokes={strokes}/>
    </Marcher>
  }
  for i, link in scene.links key i {
    strokes = ribbon(scene, link)
    <Marcher scene={scene} figure={link.first.figure} class="ribbon">
      <Tints strokes={strokes}/>
      <Lines strokes={strokes}/>
    </Marcher>
  }
}

// A picked stroke glows white with a dark edge, which shows round any crayon and over any tint.
view Glow(strokes: [Stroke], pixels: F64, ...g) {
  <g stroke-width={viewport.camera.line_width() + pixels * viewport.camera.scale} ...>
    for i, stroke in strokes key i {
      <polyline class="crayon" points={point_list(stroke.points)}/>
    }
  </g>
}

// The boxes show which strokes have been taken as one figure.
view Outlines(current: Int?) {
  for id, figure in viewport.shown.figures {
    <Area
      class="outline"
      class.current={id == current}
      bounds={figure.bounds().padded(20)}
      rx="24"
    />
  }
}

view Sketching() {
  <Outlines current={if controls.is_starting_figure { none } else { controls.last_drawn_on }}/>
  <polyline
    id="trail"
    class="crayon"
    points={point_list(gestures.trail)}
    stroke={controls.ink.color}
  />
}

view Arranging() {
  <Outlines current={none}/>
  <polygon id="loop" points={point_list(gestures.trail)}/>
  for knob in gestures.knobs { <PickKnob knob={knob}/> }
}
