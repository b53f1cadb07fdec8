// How the sign is being looked at. None of it is saved.
import vectors { vec2 }
import ./drawing/grip { grips_of, grips_on }
import ./drawing/wall { paper, whole_wall }
import ./studio

pub table View | label: Str {
  night        | "Night"
  daylight     | "Daylight"
  pattern      | "Pattern"
}

pub var shown = View.night
pub var is_switched_on = true

// What the picture takes in, on the screen and as a file.
pub live picture = if @shown is :pattern { paper } else { whole_wall }

// How far to the right of the sign the viewer stands, in degrees.
pub var angle = 20

// The viewer is a little below the sign, as on a sidewalk.
pub live slant = vec2(F64(@angle).to_radians().tan(), 0.22)

// The number of the one tube that's shown, if the rest are hidden.
pub var spotlight: Int? = none

// A change to the sign numbers its tubes afresh, and mustn't happen out of sight.
task end_spotlight {
  restart on studio.drawing, studio.limits

  @spotlight = none
}

pub fn toggle_spotlight(number: Int) {
  @spotlight = if @spotlight == number { none } else { number }
}

// The tube that's shown by itself.
pub live lone_tube = @spotlight.map(number => studio.tubes.get(number - 1)) else none

// Whatever is in sight, which is all that a press may take hold of.
pub live grips = if @spotlight is none {
  grips_of(studio.drawing)
} else {
  @lone_tube.map(tube => grips_on(tube, studio.bent)) else []
}

pub fn show(chosen: View) { @shown = chosen }

pub fn set_switch(is_on: Bool) { @is_switched_on = is_on }

pub fn stand_at(degrees: Int) { @angle = degrees }
