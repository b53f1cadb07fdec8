// The glasswork by day: the links under their paint, the electrodes, and the posts that hold it up.
import vectors { vec2 }
import ../drawing/wall { wall_height, wall_width }
import ../rules/pose { Point }
import ./blur { Blur }
import ./glasswork { TracedTube, path_through }

// How far a shadow falls from a thing, for each millimeter that it stands out from the wall.
const sunlight = vec2(0.16, 0.3)

pub view Daylight(tubes: List<TracedTube>, width: F64, slant: Point, depth: F64) {
  <defs>
    <Blur id="penumbra" amount={3.5}/>
    <linearGradient id="sun" x2="0.6" y2="1">
      <stop stop-color="#ffd9a0" stop-opacity="0.2"/>
      <stop offset="1" stop-color="#35202a" stop-opacity="0.22"/>
    </linearGradient>
  </defs>
  <rect width={wall_width} height={wall_height} fill="url(#sun)"/>
  <g filter="url(#penumbra)" stroke="#24120e" stroke-width={width} opacity="0.36">
    for tube in tubes { <path d={tube.shadow(slant, depth, sunlight)}/> }
  </g>
  for tube in tubes {
    <Backwork tube={tube} width={width} slant={slant} depth={depth}/>
  }
  for tube in tubes { <Face tube={tube} width={width} slant={slant}/> }
}

view Backwork(tube: TracedTube, width: F64, slant: Point, depth: F64) {
  <g>
    for i, post in tube.posts() key i {
      foot = post + slant * depth
      <circle cx={foot.x} cy={foot.y} r={width * 0.6} fill="#b9b4ad" stroke="#4a423e"/>
      <path
        d={path_through([foot, post])}
        stroke="#e6eef0"
        stroke-width={width * 0.45}
        opacity="0.7"
      />
    }
    for i, end in tube.ends(slant) key i {
      <circle
        class="socket"
        cx={end.x}
        cy={end.y}
        r={width * 1.35}
        fill="#f0ebe1"
        stroke="#57504a"
        stroke-width="1.5"
      />
    }
    <Rod
      path={tube.path(:electrode, slant)}
      width={width * 1.3}
      edge="#33363b"
      body="#8d939b"
      shine={0.6}
    />
    <g class="painted">
      <Rod
        path={tube.path(:painted, slant)}
        width={width}
        edge="#050506"
        body="#1d1d21"
        shine={0.25}
      />
    </g>
  </g>
}

// Each stretch is drawn in full before the next, so that one passes over another where they cross.
view Face(tube: TracedTube, width: F64, slant: Point) {
  <g class="glass">
    for i, stretch in tube.stretches key i {
      if stretch.finish is :lit {
        <Rod
          path={stretch.path(slant)}
          width={width}
          edge="#4b3a3c"
          body={tube.color.unlit}
          shine={0.85}
        />
      }
    }
  </g>
}

// A line that looks round, with a dark edge and a glint along the side that faces the sun.
view Rod(path: Text, width: F64, edge: Literal, body: Literal, shine: F64) {
  <path d={path} stroke={edge} stroke-width={width + 1.0}/>
  <path d={path} stroke={body} stroke-width={width - 1.5}/>
  <path
    d={path}
    stroke="white"
    stroke-width={width * 0.2}
    opacity={shine}
    transform="translate({width * -0.12} {width * -0.18})"
  />
}
