// The picture of the sign. It's styled by attributes alone, so that it stands by itself as a file.
import ../drawing/shape { Line }
import ../rules/backwork { wall_depth }
import ../studio
import ../viewing
import ./bricks { Bricks }
import ./daylight { Daylight }
import ./glasswork { trace_tubes }
import ./night { Night }
import ./pattern { Pattern }
import ./rings { Rings }
import ./slices as slicing { slices_of }
import ./unbent { Unbent }

live all_traced = trace_tubes(studio.tubes)

live traced = @all_traced.filter(tube => is_shown(tube.number))
live slices = slices_of(@traced, studio.glass)
live rings = studio.rings.filter(ring => ring.tubes.any(index => is_shown(index + 1)))

fn is_shown(number: Int) -> Bool { viewing.spotlight is none or viewing.spotlight == number }

// A shape's own tube is made apart from the rest, so by itself it has no other shape's pen lines.
fn pencil_lines() -> List<Line> {
  if viewing.lone_tube is some(tube) and tube.group.owner is not none {
    studio.bent.lines_in(tube)
  } else {
    studio.drawing.lines()
  }
}

pub view Scene() {
  live width = F64(studio.glass.diameter)
  live depth = wall_depth(studio.glass)

  <svg
    id="scene"
    viewBox={viewing.picture.view_box()}
    role="img"
    aria-label="The sign, with {studio.tubes.size.with_noun("tube", "tubes")}"
    fill="none"
    stroke-linecap="round"
    stroke-linejoin="round"
  >
    if viewing.shown is not :pattern { <Bricks shift={viewing.slant * @depth}/> }
    match viewing.shown {
      :night => <Night
        tubes={@traced}
        slices={@slices}
        width={@width}
        slant={viewing.slant}
        is_on={viewing.is_switched_on}
      />
      :daylight => {
        <Daylight
          tubes={@traced}
          slices={@slices}
          width={@width}
          slant={viewing.slant}
          depth={@depth}
        />
        <Rings rings={@rings} slant={viewing.slant} color="#ffee33"/>
      }
      :pattern => <Pattern
        tubes={@traced}
        slices={@slices}
        rings={@rings}
        width={@width}
        depth={@depth}
        pen_lines={pencil_lines()}
      />
    }
    if viewing.spotlight is none { <Unbent lines={studio.unbent}/> }
  </svg>
}
