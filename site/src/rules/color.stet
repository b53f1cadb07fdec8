import json { Json }

// What a tube can be filled and coated with. `glow` is its light, `core` is the paler middle of a
// lit tube, and `unlit` is how the glass looks by day.
pub table Color | label: Str | glow: Literal | core: Literal | unlit: Literal {
  red           | "Red"      | "#ff2d16"     | "#ffd9c4"     | "#d9483b"
  orange        | "Orange"   | "#ff7a12"     | "#ffe9c9"     | "#f2a35e"
  yellow        | "Yellow"   | "#ffd21f"     | "#fffbe0"     | "#f0d664"
  green         | "Green"    | "#27f06c"     | "#e2ffe9"     | "#8fdca6"
  aqua          | "Aqua"     | "#19e0f0"     | "#e0fdff"     | "#97dfe4"
  blue          | "Blue"     | "#2f6bff"     | "#dbe8ff"     | "#6f93e8"
  violet        | "Violet"   | "#a044ff"     | "#f1e2ff"     | "#b99ae6"
  pink          | "Pink"     | "#ff2e9a"     | "#ffe3f2"     | "#f5a3c7"
  white         | "White"    | "#ffe9cf"     | "#ffffff"     | "#f4f1ea"
}

pub Color is Json
