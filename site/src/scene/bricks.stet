import random
import ../rules/pose { Point }

// These are a real brick's sizes with its mortar, in millimeters.
const brick_length = 225.0
const brick_height = 75.0
const mortar = 9.0

data Brick { x: F64, y: F64, hue: Int, saturation: Int, lightness: Int }

// The wall goes on past the picture's edges, since it shifts when it's seen from the side.
fn lay_bricks() -> List<Brick> {
  var rng = random.new(1923), bricks = List<Brick>()
  for row in -1..13 {
    for column in -2..8 {
      bricks.push(Brick {
        x: (F64(column) + F64(row.floor_mod(2)) / 2.0) * brick_length + rng.float() * 3.0,
        y: F64(row) * brick_height + rng.float() * 2.0,
        hue: 10 + rng.below(10),
        saturation: 20 + rng.below(12),
        lightness: 46 + rng.below(13),
      })
    }
  }

  bricks
}

const wall = lay_bricks()

pub view Bricks(shift: Point) {
  <defs>
    <filter id="grit" x="0" y="0" width="1" height="1">
      <feTurbulence
        type="fractalNoise"
        baseFrequency="0.05 0.08"
        numOctaves="4"
        stitchTiles="stitch"
      />
      <feColorMatrix values="0 0 0 0 0.1  0 0 0 0 0.05  0 0 0 0 0.04  1.1 0 0 0 -0.38"/>
    </filter>
    <pattern id="grain" width="400" height="400" patternUnits="userSpaceOnUse">
      <rect width="400" height="400" fill="black" filter="url(#grit)"/>
    </pattern>
  </defs>
  <g transform="translate({shift.x} {shift.y})">
    <rect x="-200" y="-100" width="2000" height="1100" fill="#5d524c"/>
    for i, brick in wall key i {
      (width, height) = (brick_length - mortar, brick_height - mortar)
      <rect
        x={brick.x + 1.0}
        y={brick.y + 3.0}
        width={width}
        height={height}
        rx="4"
        fill="#2e2522"
      />
      <rect
        x={brick.x}
        y={brick.y}
        width={width}
        height={height}
        rx="4"
        fill="hsl({brick.hue} {brick.saturation}% {brick.lightness}%)"
      />
    }
    <rect x="-200" y="-100" width="2000" height="1100" fill="url(#grain)"/>
  </g>
}
