// The full-size drawing that a glass bender would work over. It shows the pen's line beside the
// glass, and the order and direction in which each tube is bent.
import vectors { vec2 }
import ../drawing/shape { Line }
import ../drawing/wall { paper, wall_height, wall_width }
import ../rules/rings { Ring }
import ./distances as placing { Distance, distances_of }
import ./glasswork { TracedTube, path_along, path_through }
import ./labels { Label, labels_of }
import ./rings as ringing { Rings }
import ./slices as slicing { Slice }

const head_on = vec2(0.0, 0.0)

pub view Pattern(
  tubes: List<TracedTube>,
  slices: List<Slice>,
  rings: List<Ring>,
  width: F64,
  depth: F64,
  pen_lines: List<Line>,
) {
  live labels = labels_of(tubes)

  <Paper/>
  for tube in tubes { <Dashes class="painted" d={tube.path(:painted, head_on)}/> }
  for tube in tubes {
    <g>
      <path d={tube.path(:lit, head_on)} stroke="#2b2a33" stroke-width={width + 3.0}/>
      <path
        class="glass"
        d={tube.path(:lit, head_on)}
        stroke={tube.color.unlit}
        stroke-width={width}
      />
    </g>
  }
  for slice in slices {
    if slice.is_over_lit { <Nearer slice={slice} width={width}/> }
  }
  <path
    class="pencil"
    d={path_along(pen_lines)}
    stroke="#2b2a33"
    stroke-width="1.5"
    opacity="0.75"
  />
  for tube in tubes { <Arrows tube={tube} width={width}/> }
  <Rings rings={rings} slant={head_on} color="#d4111f"/>
  <Distances distances={distances_of(tubes, @labels, depth)} depth={depth}/>
  <Numbers labels={@labels}/>
}

view Dashes(...path) {<path stroke="#2b2a33" stroke-width="3" stroke-dasharray="7 8" .../>}

view Nearer(slice: Slice, width: F64) {
  <g class="nearer">
    // These have to fall on the dashes below, or they'd fill the gaps.
    for i, stretch in slice.stretches(:painted) key i {
      <Dashes d={stretch.path(head_on)} stroke-dashoffset={stretch.passed.to_fixed(1)}/>
    }
    for sliver in slice.lit_slivers() key sliver.tube.id {
      (tips, line) = (sliver.tips_path(head_on), sliver.tube.path(:lit, head_on))
      <path d={tips} stroke="#2b2a33" stroke-width={width + 3.0}/>
      <path d={line} stroke="#2b2a33" stroke-width={width + 3.0} stroke-linecap="butt"/>
      <path d={line} stroke={sliver.tube.color.unlit} stroke-width={width}/>
    }
  </g>
}

view Paper() {
  <defs>
    <pattern id="grid" width="100" height="100" patternUnits="userSpaceOnUse">
      <path d="M0 50H100M50 0V100" stroke="#e4dcc8"/>
      <path d="M0 0H100V100H0Z" stroke="#d2c8ae" stroke-width="1.5"/>
    </pattern>
  </defs>
  <rect
    x={paper.low.x}
    y={paper.low.y}
    width={paper.extent().x}
    height={paper.extent().y}
    fill="#f5efdf"
  />
  <rect width={wall_width} height={wall_height} fill="url(#grid)"/>
  <path d="M100 862v12h100v-12" stroke="#6d6657" stroke-width="2"/>
  <text x="212" y="876" fill="#6d6657" font-size="20" font-family="sans-serif">"100 mm"</text>
}

view Arrows(tube: TracedTube, width: F64) {
  <g>
    for i, (at, degrees) in tube.arrows() key i {
      <path
        class="arrow"
        d="M-5 -7L4 0L-5 7"
        stroke="#2b2a33"
        stroke-width="3"
        transform="translate({at.x} {at.y}) rotate({degrees}) scale({width / 12.0})"
      />
    }
  </g>
}

view Distances(distances: List<Distance>, depth: F64) {
  <g stroke="#2b2a33" stroke-width="1.5">
    for i, distance in distances key i {
      <path class="pointer" d={path_through([distance.anchor, distance.box.middle()])}/>
    }
    for i, distance in distances key i {
      (corner, size) = (distance.box.low, distance.box.extent())
      <rect x={corner.x} y={corner.y} width={size.x} height={size.y} rx="5" fill="#fffdf6"/>
    }
  </g>
  <g font-family="sans-serif" font-size="18" text-anchor="middle" fill="#17161c">
    for i, distance in distances key i {
      at = distance.box.middle()
      <text class="distance" x={at.x} y={at.y + 6.5}>{distance.text}</text>
    }
    <text class="usual-distance" x={wall_width / 2.0} y={paper.high.y - 10.0}>
      "The middle line of each stroke is {depth} mm from the wall, unless it's marked."
    </text>
  </g>
}

view Numbers(labels: List<Label>) {
  <g stroke="#2b2a33" stroke-width="2">
    for i, label in labels key i {
      if label.at != label.end {
        <path class="leader" d={path_through([label.end, label.at])}/>
        <path d={path_through([label.end])} stroke-width="8"/>
      }
    }
    for i, label in labels key i {
      <circle cx={label.at.x} cy={label.at.y} r="15" fill={label.color.unlit}/>
    }
  </g>
  <g font-family="sans-serif" font-weight="bold" text-anchor="middle" fill="#17161c">
    for i, label in labels key i {
      // Three digits have to be smaller, to stay in their circle.
      (size, drop) = if label.number < 100 { (20, 7.0) } else { (14, 5.0) }
      <text class="end-number" x={label.at.x} y={label.at.y + drop} font-size={size}>
        "{label.number}"
      </text>
    }
  </g>
}
