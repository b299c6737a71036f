import ../rules/geometry { Bounds }
import ../rules/stroke { Stroke }
import ../rules/svg { point_list }

pub view Tints(strokes: [Stroke]) {
  for i, stroke in strokes key i {
    if stroke.is_filled {
      <polygon points={point_list(stroke.points)} fill={stroke.ink.tint}/>
    }
  }
}

pub view Lines(strokes: [Stroke]) {
  for i, stroke in strokes key i {
    <polyline class="crayon" points={point_list(stroke.points)} stroke={stroke.ink.color}/>
  }
}

pub view Area(bounds: Bounds, ...rect) {
  <rect x={bounds.left} y={-bounds.top} width={bounds.width()} height={bounds.height()} .../>
}
