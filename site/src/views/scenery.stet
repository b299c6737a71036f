// The hills and the sky. There's more to see higher up, for those who pull that far.
import ../rules/geometry { Bounds }
import ./figure { Area }

// Each has an x, a height and a size.
const clouds = [
  (-1120, 820, 1.0), (330, 1010, 0.8), (1180, 720, 0.7), (-1750, 1500, 1.6), (1650, 1650, 1.8),
  (-380, 1900, 1.4), (750, 2500, 2.0), (-2700, 2350, 2.4), (2900, 2700, 2.2), (-1300, 3200, 1.8),
]

const birds = [(-1250, 1750), (-1110, 1830), (-1000, 1720), (2300, 1150), (2440, 1230)]

pub view Scenery(visible: Bounds, is_passing: Bool) {
  <g aria-hidden="true">
    <Sun visible={visible}/>
    for i, (x, y, size) in clouds key i {
      <path
        transform="translate({x} {-y}) scale({size})"
        d="M-130 40a45 45 0 0 1 10-88a70 70 0 0 1 130-28a55 55 0 0 1 95 30a44 44 0 0 1 15 86z"
        fill="white"
        opacity="0.85"
      />
    }
    for i, (x, y) in birds key i {
      <path class="crayon" d="M{x} {-y}q30-34 56 4q26-38 56-4" stroke="#8fa9c9"/>
    }
    <Balloon/>
    // These run the length of the paper, even as they go by.
    <g class="hills" class.passing={is_passing}>
      for hill in -15..=18 {
        <ellipse
          cx={hill * 1500 + 420}
          cy="40"
          rx="980"
          ry={130 + hill.floor_mod(3) * 45}
          fill="#e4f2d3"
        />
      }
    </g>
    <Area bounds={Bounds { ..visible.padded(20), top: 0 }} fill="#b9df9f"/>
  </g>
}

// The sun is far away, so it stays in its corner as the camera moves.
view Sun(visible: Bounds) {
  radius = min(visible.width(), visible.height()) / 14

  <g transform="translate({visible.right - radius * 3} {radius * 2 - visible.top})">
    <circle r={radius * 3 / 2} fill="#fff6c9" opacity="0.6"/>
    <circle r={radius} fill="#ffe68a"/>
  </g>
}

view Balloon() {
  <g transform="translate(1750 -2750)" opacity="0.75">
    <path d="M-45 220l12 60h66l12-60" fill="none" stroke="#b08d6e" stroke-width="6"/>
    <rect x="-38" y="275" width="76" height="56" rx="12" fill="#cfa57c"/>
    <path d="M-45 220C-290 -20-150-170 0-170S290-20 45 220z" fill="#ffb4ab"/>
    <path d="M-16 220C-100-20-60-170 0-170S100-20 16 220z" fill="#fff4dc"/>
  </g>
}
