// The scene as an SVG file, to print or to send to someone.
import markup
import ./geometry { Bounds }
import ./ribbons { ribbon }
import ./scene { Scene }
import ./stroke { Stroke }
import ./svg { point_list, view_box }

pub fn picture(scene: Scene) -> Text {
  // It always takes in the middle of the ground.
  frame = scene.bounds().joined(Bounds.around([])).padded(100)
  figures = shapes(scene.figures.keys().flat_map(id => scene.pose(id).all_strokes()))
  ribbons = scene.links.flat_map(link => shapes(ribbon(scene, link)))
  file: Html = """
    <svg xmlns="http://www.w3.org/2000/svg" viewBox="{view_box(frame)}">
    <rect x="{frame.left}" y="{-frame.top}" width="100%" height="100%" fill="#e6f4fd"/>
    <rect x="{frame.left}" width="100%" height="{-frame.bottom}" fill="#b9df9f"/>
    <g fill="none" stroke-width="9" stroke-linecap="round" stroke-linejoin="round">
    {figures}{ribbons}
    </g>
    </svg>
    """
  file.text()
}

// The tints go first, so that none of them hides a line.
fn shapes(strokes: [Stroke]) -> List<Html> {
  var tints = List<Html>(), lines = List<Html>()
  for stroke in strokes {
    points = point_list(stroke.points)
    if stroke.is_filled {
      tints.push("<polygon points='{points}' fill='{stroke.ink.tint}'/>")
    }

    lines.push("<polyline points='{points}' stroke='{stroke.ink.color}'/>")
  }

  tints + lines
}
