import ../rules/scene { Scene }
import ../rules/xray { Finding, highlights }
import ./figure { Area }

pub view XRay(scene: Scene) {
  for id, figure in scene.figures {
    <g class="xray" data-xray={id}>
      for i, highlight in highlights(figure.doodle.value, scene.pose(id)) key i {
        <Area class="finding-{highlight.finding.name}" bounds={highlight.area} rx="8"/>
      }
    </g>
  }
}

pub view Legend() {
  <ul class="legend" aria-label="What the colors mean">
    for finding in Finding.all { <li class="finding-{finding.name}">{finding.label}</li> }
  </ul>
}
