// The sign after dark. The wall is drawn in its daylight colors, and this multiplies it by the
// light that falls on it.
import ../drawing/wall { wall_height, wall_width }
import ../rules/pose { Point }
import ./blur { Blur }
import ./glasswork { TracedTube, path_along }
import ./slices as slicing { Slice }

pub view Night(
  tubes: List<TracedTube>,
  slices: List<Slice>,
  width: F64,
  slant: Point,
  is_on: Bool,
) {
  live burning = if is_on { tubes } else { [] }

  <defs>
    <Blur id="spill" amount={95.0}/>
    <Blur id="wash" amount={34.0}/>
    <Blur id="halo" amount={width}/>
    <Blur id="soften" amount={width / 9.0}/>
  </defs>
  <g style.mix-blend-mode="multiply">
    // The dark overlaps the edges, or a sliver of bright wall could show there.
    <rect x="-10" y="-10" width={wall_width + 20.0} height={wall_height + 20.0} fill="#29273c"/>
    <g filter="url(#spill)" stroke-width="130" opacity="0.8">
      for tube in @burning { <Light tube={tube} path={tube.path(:lit, slant)}/> }
    </g>
    <g filter="url(#wash)" stroke-width="52">
      for tube in @burning { <Light tube={tube} path={tube.path(:lit, slant)}/> }
    </g>
  </g>
  <g stroke-width={width}>
    for tube in tubes {
      <path d={tube.path(:electrode, slant)} stroke="#0d0b10" opacity="0.7"/>
      <path d={tube.path(:painted, slant)} stroke="#0d0b10" opacity="0.55"/>
      <path d={tube.path(:lit, slant)} stroke={tube.color.unlit} opacity="0.22"/>
    }
  </g>
  <g filter="url(#halo)" stroke-width={width * 2.0} style.mix-blend-mode="screen">
    for tube in @burning { <Light tube={tube} path={tube.path(:lit, slant)}/> }
  </g>
  <g class="lit" stroke-width={width}>
    for tube in @burning { <Light tube={tube} path={tube.path(:lit, slant)}/> }
  </g>
  <g filter="url(#soften)" stroke-width={width * 0.55}>
    for tube in @burning {
      <Light tube={tube} path={tube.path(:lit, slant)} is_core={true}/>
    }
  </g>
  for slice in slices {
    if is_on and slice.is_over_lit { <Nearer slice={slice} width={width} slant={slant}/> }
  }
}

view Nearer(slice: Slice, width: F64, slant: Point) {
  live lit = slice.lit_slivers()

  <g class="nearer" stroke-width={width} stroke-linecap="butt">
    <path d={path_along(slice.lines(:painted, slant))} stroke="#0d0b10" opacity="0.55"/>
    for sliver in @lit key sliver.tube.id {
      <g stroke-linecap="round"><Light tube={sliver.tube} path={sliver.tips_path(slant)}/></g>
      <Light tube={sliver.tube} path={sliver.tube.path(:lit, slant)}/>
    }
    <g filter="url(#soften)" stroke-width={width * 0.55} stroke-linecap="round">
      for sliver in @lit key sliver.tube.id {
        <Light tube={sliver.tube} path={sliver.tube.path(:lit, slant)} is_core={true}/>
      }
    </g>
  </g>
}

// The tubes strike one after another, each with a stutter.
view Light(tube: TracedTube, path: Text, is_core: Bool = false) {
  <path
    class="flicker"
    style.animation-delay="{tube.number * 130 % 400}ms"
    d={path}
    stroke={if is_core { tube.color.core } else { tube.color.glow }}
  />
}
