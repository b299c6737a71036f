import ../rules/geometry { Bounds }
import ../rules/stroke { Stroke }
import ../rules/svg { point_list }

// The tints go first, so that none of them hides a line.
pub view Strokes(strokes: [Stroke]) {
  for i, stroke in strokes key i {
    if stroke.is_filled {
      <polygon points={point_list(stroke.points)} fill={stroke.ink.tint}/>
    }
  }
  for i, stroke in strokes key i {
    <polyline class="crayon" points={point_list(stroke.points)} stroke={stroke.ink.color}/>
  }
}

pub view Area(bounds: Bounds, ...rect) {
  <rect x={bounds.left} y={-bounds.top} width={bounds.width()} height={bounds.height()} .../>
}
