import ../drawing/shape { Line }
import ./glasswork { path_along }

// Pen lines that got no glass. Their stripes show in every view, and can't be taken for a tube.
pub view Unbent(lines: List<Line>) {
  if not lines.is_empty() {
    <g class="unbent">
      <path d={path_along(lines)} stroke="#ffd21f" stroke-width="10"/>
      <path
        d={path_along(lines)}
        stroke="#17161c"
        stroke-width="7"
        stroke-dasharray="10 10"
        stroke-linecap="butt"
      />
    </g>
  }
}
