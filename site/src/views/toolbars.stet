import icons { Icon }
import ../rules/stroke { Ink }
import ../state/commands { Action, run }
import ../state/controls { Tool }
import ../state/sketchbook

pub view TopBar() {
  <header>
    <h1>"Put It on " <span>"Stilts"</span></h1>
    <IconButton label="Undo" action={:undo} disabled={not sketchbook.history.can_undo()}>
      <Icon name={icons.undo_2}/>
    </IconButton>
    <IconButton label="Redo" action={:redo} disabled={not sketchbook.history.can_redo()}>
      <Icon name={icons.redo_2}/>
    </IconButton>
    <IconButton label="Save picture" action={:save_picture}>
      <Icon name={icons.download}/>
    </IconButton>
    <IconButton label="Help" action={:help}><Icon name={icons.circle_question_mark}/></IconButton>
    <button class="ghost" disabled={not sketchbook.has_last_drawing} on.click={run(:last_drawing)}>
      <Icon name={icons.folder_open}/><span>"Last drawing"</span>
    </button>
    <button class="ghost" on.click={run(:example)}>
      <Icon name={icons.umbrella}/><span>"Example"</span>
    </button>
    <button on.click={run(:blank_page)}><Icon name={icons.file}/><span>"Blank page"</span></button>
  </header>
}

pub view ToolBar() {
  <footer>
    <div class="crayons" role="group" aria-label="Crayons">
      for ink in Ink.all { <Crayon ink={ink}/> }
    </div>
    <div class="tools" role="group" aria-label="Tools">
      <ToolButton tool={:draw}><Icon name={icons.pencil}/></ToolButton>
      <ToolButton tool={:erase}><Icon name={icons.eraser}/></ToolButton>
      <ToolButton tool={:move}><Icon name={icons.move}/></ToolButton>
      <ToolButton tool={:pull}><Icon name={icons.move_vertical}/></ToolButton>
      <ToolButton tool={:link}><Icon name={icons.link}/></ToolButton>
    </div>
    <div class="tools switches" role="group" aria-label="Switches">
      <button class="plain" aria-pressed={controls.is_starting_figure} on.click={run(:new_figure)}>
        <Icon name={icons.user_plus}/>"New figure"
      </button>
      <button class="plain" aria-pressed={commands.shows_xray} on.click={run(:xray)}>
        <Icon name={icons.scan_line}/>"X-ray"
      </button>
      <button class="plain" aria-pressed={controls.is_parading} on.click={run(:parade)}>
        <Icon name={icons.drum}/>"Parade!"
      </button>
    </div>
  </footer>
}

// These float over the sky, so that the paper doesn't shift when Move is chosen.
pub view PickBar() {
  <div class="pick-bar" role="group" aria-label="What's picked">
    <button
      disabled={controls.pick.is_empty() or controls.copy_obstacle is not none}
      on.click={run(:duplicate)}
    >
      <Icon name={icons.copy_icon}/>"Copy"
    </button>
    <button disabled={not controls.can_regroup_pick} on.click={run(:regroup)}>
      <Icon name={icons.group}/>"Make one figure"
    </button>
    <button disabled={controls.pick.is_empty()} on.click={run(:remove)}>
      <Icon name={icons.trash_2}/>"Remove"
    </button>
  </div>
}

// This is beside the hint, since a knob can be anywhere on the stage.
pub view LevelButton() {
  <button id="level" disabled={not controls.can_level_scene} on.click={run(:level)}>
    <Icon name={icons.arrow_up_to_line}/><span>"Same height"</span>
  </button>
}

view IconButton(label: Str, action: Action, children: view(), ...button) {
  <button class="ghost icon" aria-label={label} data-tip={label} on.click={run(action)} ...>
    children()
  </button>
}

view ToolButton(tool: Tool, children: view()) {
  <button class="plain" aria-pressed={controls.tool == tool} on.click={run(:tool(tool))}>
    children()
    {tool.label}
  </button>
}

view Crayon(ink: Ink) {
  <button
    class="plain"
    aria-label="{ink.label} crayon"
    aria-pressed={controls.ink == ink and controls.tool == :draw}
    on.click={run(:crayon(ink))}
  >
    <svg viewBox="0 0 28 80" aria-hidden="true">
      <path d="M11 3q3-4 6 0l6 17h3v60H2V20h3z" fill={ink.color}/>
      <path d="M2 30h24v50H2z" fill="white" opacity="0.3"/>
      <path d="M2 38q4-4 8 0t8 0t8 0" fill="none" stroke="#0005" stroke-width="3"/>
    </svg>
  </button>
}
