// How the sign is being looked at. None of it is saved.
import vectors { vec2 }
import ./drawing/grip { Grip, grips_of }
import ./drawing/wall { paper, whole_wall }
import ./studio

pub table View | label: Str {
  night        | "Night"
  daylight     | "Daylight"
  pattern      | "Pattern"
}

pub var shown = View.night
pub var is_switched_on = true

// What the picture takes in, on the screen and as a file.
pub live picture = if @shown is :pattern { paper } else { whole_wall }

// How far to the right of the sign the viewer stands, in degrees.
pub var angle = 20

// The viewer is a little below the sign, as on a sidewalk.
pub live slant = vec2(F64(@angle).to_radians().tan(), 0.22)

// The number of the one tube that's shown, if the rest are hidden.
pub var spotlight: Int? = none

// A change to the sign numbers its tubes afresh, and mustn't happen out of sight.
task end_spotlight {
  restart on studio.drawing, studio.limits

  @spotlight = none
}

pub fn toggle_spotlight(number: Int) {
  @spotlight = if @spotlight == number { none } else { number }
}

// Whatever is in sight, which is all that a press may take hold of.
pub live grips = grips_of(studio.drawing).flat_map(grip => in_sight(grip))

// A stroke that's cut may have hidden pieces, so it's held by the glass that's shown.
fn in_sight(grip: Grip) -> List<Grip> {
  number = @spotlight else return [grip]
  tube = studio.tubes.get(number - 1) else return []
  studio.mounts_of(tube, grip.pen_line.index).map(mount => {
    if not mount.face.piece.is_cut() { return grip }
    Grip { ..grip, along: mount.lit_spots().map(spot => spot.xy()) }
  })
}

pub fn show(chosen: View) { @shown = chosen }

pub fn set_switch(is_on: Bool) { @is_switched_on = is_on }

pub fn stand_at(degrees: Int) { @angle = degrees }
