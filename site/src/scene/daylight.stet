// The glasswork by day: the links under their paint, the electrodes, and the posts that hold it up.
import vectors { vec2 }
import ../drawing/wall { wall_height, wall_width }
import ../rules/color { Color }
import ../rules/pose { Point }
import ./blur { Blur }
import ./glasswork { TracedTube, flatten, path_along, path_through }
import ./slices as slicing { Slice }

// How far a shadow falls from a thing, for each millimeter that it stands out from the wall.
const sunlight = vec2(0.16, 0.3)

// Where a rod's glint is, for each millimeter of its width.
const glint = vec2(-0.12, -0.18)

// This many millimeters is enough to hide the blurred end of a line.
const overhang = 0.6

pub view Daylight(
  tubes: List<TracedTube>,
  slices: List<Slice>,
  width: F64,
  slant: Point,
  depth: F64,
) {
  <defs>
    <Blur id="penumbra" amount={3.5}/>
    <linearGradient id="sun" x2="0.6" y2="1">
      <stop stop-color="#ffd9a0" stop-opacity="0.2"/>
      <stop offset="1" stop-color="#35202a" stop-opacity="0.22"/>
    </linearGradient>
  </defs>
  <rect width={wall_width} height={wall_height} fill="url(#sun)"/>
  <g filter="url(#penumbra)" stroke="#24120e" stroke-width={width} opacity="0.36">
    for tube in tubes { <path d={tube.shadow(slant, depth, sunlight)}/> }
  </g>
  for tube in tubes {
    <Backwork tube={tube} width={width} slant={slant} depth={depth}/>
  }
  for tube in tubes { <Face tube={tube} width={width} slant={slant}/> }
  for slice in slices { <Nearer slice={slice} width={width} slant={slant}/> }
}

view Backwork(tube: TracedTube, width: F64, slant: Point, depth: F64) {
  <g>
    for i, post in tube.posts() key i {
      foot = post.xy() + slant * depth
      <circle cx={foot.x} cy={foot.y} r={width * 0.6} fill="#b9b4ad" stroke="#4a423e"/>
      <path
        class="post"
        d={path_through([foot, flatten(post, slant)])}
        stroke="#e6eef0"
        stroke-width={width * 0.45}
        opacity="0.7"
      />
    }
    for i, end in tube.ends(slant) key i {
      <circle
        class="socket"
        cx={end.x}
        cy={end.y}
        r={width * 1.35}
        fill="#f0ebe1"
        stroke="#57504a"
        stroke-width="1.5"
      />
    }
    <Rod path={tube.path(:electrode, slant)} look={electrode_look(width)}/>
    <g class="painted"><Rod path={tube.path(:painted, slant)} look={painted_look(width)}/></g>
  </g>
}

view Face(tube: TracedTube, width: F64, slant: Point) {
  <g class="glass">
    for i, stretch in tube.stretches key i {
      if stretch.finish is :lit {
        <Rod path={stretch.path(slant)} look={bare_look(width, tube.color)}/>
      }
    }
  </g>
}

view Nearer(slice: Slice, width: F64, slant: Point) {
  <g class="nearer">
    <RodSlice lines={slice.lines(:electrode, slant)} look={electrode_look(width)}/>
    <RodSlice lines={slice.lines(:painted, slant)} look={painted_look(width)}/>
    for sliver in slice.lit_slivers() key sliver.tube.id {
      look = bare_look(width, sliver.tube.color)
      if not sliver.tips.is_empty() { <Rod path={sliver.tips_path(slant)} look={look}/> }
      <RodSlice lines={sliver.tube.lines(:lit, slant)} look={look}/>
    }
  </g>
}

data Look { width: F64, edge: Literal, body: Literal, shine: F64 }

fn electrode_look(width: F64) -> Look {
  Look { width: width * 1.3, edge: "#33363b", body: "#8d939b", shine: 0.6 }
}

fn painted_look(width: F64) -> Look {
  Look { width, edge: "#050506", body: "#1d1d21", shine: 0.25 }
}

fn bare_look(width: F64, color: Color) -> Look {
  Look { width, edge: "#4b3a3c", body: color.unlit, shine: 0.85 }
}

// A line that looks round, with a dark edge and a glint along the side that faces the sun.
view Rod(path: Text, look: Look) {
  <path d={path} stroke={look.edge} stroke-width={look.width + 1.0}/>
  <path d={path} stroke={look.body} stroke-width={look.width - 1.5}/>
  <path
    d={path}
    stroke="white"
    stroke-width={look.width * 0.2}
    opacity={look.shine}
    transform="translate({look.width * glint.x} {look.width * glint.y})"
  />
}

// Parts of a rod that leave no seam on it. Their bodies overhang their edges, and their glints are
// only moved sideways.
view RodSlice(lines: List<List<Point>>, look: Look) {
  if not lines.is_empty() {
    longer = lines.map(line => lengthened(line))
    <g stroke-linecap="butt">
      <path d={path_along(lines)} stroke={look.edge} stroke-width={look.width + 1.0}/>
      <path d={path_along(longer)} stroke={look.body} stroke-width={look.width - 1.5}/>
      <path
        d={path_along(longer.map(line => moved_sideways(line, glint * look.width)))}
        stroke="white"
        stroke-width={look.width * 0.2}
        opacity={look.shine}
      />
    </g>
  }
}

fn lengthened(line: [Point]) -> List<Point> {
  last = line.size - 1
  [line[0] - way_at(line, 0) * overhang]
    + line[1..last]
    + [line[last] + way_at(line, last) * overhang]
}

fn moved_sideways(line: [Point], shift: Point) -> List<Point> {
  List.filled_by(line.size, i => line[i] + shift - way_at(line, i) * shift.dot(way_at(line, i)))
}

fn way_at(line: [Point], index: Size) -> Point {
  (line[min(index + 1, line.size - 1)] - line[max(index - 1, 0)]).normalize_or_zero()
}
