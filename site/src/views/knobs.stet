import ../rules/caption { meters }
import ../rules/growth { max_pull }
import ../rules/knobs { Knob }
import ../state/commands { run }
import ../state/controls
import ../state/gestures { knob_height, knob_radius }
import ../state/sketchbook
import ../state/viewport

// A pointer's presses on a knob are heard by the stage, so the knobs only handle keys.
table pull_for_key(key: Str) -> Int? {
  "ArrowUp" or "ArrowRight"  => 60
  "ArrowDown" or "ArrowLeft" => -60
  "PageUp"                   => 300
  "PageDown"                 => -300
  "End"                      => max_pull
  "Home"                     => -max_pull
  else                       => none
}

pub view PullKnob(knob: Knob) {
  live name = if knob.troupe_size > 1 {
    "figure {knob.number} and its friends"
  } else {
    "figure {knob.number}"
  }

  <g
    class="knob"
    role="slider"
    tabindex="0"
    aria-label="Pull {@name}"
    aria-orientation="vertical"
    aria-valuemin="0"
    aria-valuemax={max_pull}
    aria-valuenow={knob.pull}
    aria-valuetext={meters(knob.at.y)}
    on.keydown={
      step = pull_for_key(event.key) else return
      event.prevent_default()
      gestures.pull_by(knob.figure, step)
    }
  >
    <KnobShape knob={knob} symbol="M-7 -4l7-7 7 7M-7 4l7 7 7-7"/>
  </g>
}

pub view LinkKnob(knob: Knob) {
  <g
    class="knob linking"
    role="button"
    tabindex="0"
    aria-label="Link figure {knob.number}"
    aria-pressed={controls.link_start == knob.figure}
    on.keydown.enter={run(:tap_for_link(knob.figure))}
    on.keydown.space.prevent={run(:tap_for_link(knob.figure))}
  >
    <KnobShape knob={knob} symbol="M-9 -6L9 6V-6L-9 6z"/>
  </g>
}

// This one only shows while it has the focus, so that it never covers a line or takes a press.
pub view PickKnob(knob: Knob) {
  <g
    class="knob picking"
    role="button"
    tabindex="0"
    aria-label="Pick figure {knob.number}"
    aria-pressed={controls.whole_figures.has(knob.figure)}
    on.click={run(:pick_figure(knob.figure))}
    on.keydown.enter={run(:pick_figure(knob.figure))}
    on.keydown.space.prevent={run(:pick_figure(knob.figure))}
  >
    <KnobShape knob={knob} symbol="M-9 0H9M0 -9V9"/>
  </g>
}

// A knob is the same size on the screen however far away the camera is.
view KnobShape(knob: Knob, symbol: Str) {
  <g transform="translate({knob.at.x} {-knob.at.y}) scale({viewport.camera.scale})">
    <path class="string" d="M0 -6V{-knob_height}"/>
    <circle cy={-knob_height} r={knob_radius}/>
    <path class="symbol" transform="translate(0 {-knob_height})" d={symbol}/>
  </g>
}
