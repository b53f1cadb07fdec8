// The picture of the sign. It's styled by attributes alone, so that it stands by itself as a file.
import vectors { vec2 }
import ../drawing/wall { wall_height, wall_width }
import ../rules/backwork { wall_depth }
import ../studio
import ./bricks { Bricks }
import ./glasswork { trace_tubes }
import ./night { Night }

live traced = trace_tubes(studio.tubes)

pub view Scene() {
  live slant = vec2(0.3, 0.2)
  live shift = @slant * wall_depth(studio.glass)

  <svg
    id="scene"
    viewBox="0 0 {wall_width} {wall_height}"
    role="img"
    aria-label="The sign, with {studio.tubes.size.with_noun("tube", "tubes")}"
    fill="none"
    stroke-linecap="round"
    stroke-linejoin="round"
  >
    <Bricks shift_x={@shift.x} shift_y={@shift.y}/>
    <Night tubes={@traced} width={F64(studio.glass.diameter)} slant={@slant}/>
  </svg>
}
