import ../drawing/wall { wall_height, wall_width }

// It covers the whole wall, since a filter that's sized by its shape would hide a level line.
pub view Blur(id: Literal, amount: F64) {
  <filter
    id={id}
    filterUnits="userSpaceOnUse"
    x="0"
    y="0"
    width={wall_width}
    height={wall_height}
    color-interpolation-filters="sRGB"
  >
    <feGaussianBlur stdDeviation={amount}/>
  </filter>
}
