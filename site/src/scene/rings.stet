import ../rules/pose { Point }
import ../rules/rings { Ring, ring_radius, ring_width }
import ./glasswork { flatten }

// Rings the clashes that are left.
pub view Rings(rings: List<Ring>, slant: Point, color: Literal) {
  for i, ring in rings key i {
    at = flatten(ring.at, slant)
    <circle
      class="clash"
      cx={at.x}
      cy={at.y}
      r={ring_radius}
      stroke={color}
      stroke-width={ring_width}
    />
  }
}
