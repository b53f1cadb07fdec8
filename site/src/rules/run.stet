// Glass is described as a bending machine would be told to make it: by a list of bends, each of
// which starts where the last one ended, and in the same direction. So a run has no way to hold a
// corner, a gap or a branch. Its numbers are whole, so that the rules about them are exact.
import ./glass { Glass }

pub type Microns = Size
pub type Microradians = Int

pub const quarter_turn = 1_570_796
const full_turn = 6_283_185

// An angle of up to two turns either way, which is more than any one bend needs.
pub type Turn = Microradians where -2 * full_turn <= it <= 2 * full_turn

// The glass is first rolled about its own axis, and then follows an arc that turns it by `turn`.
pub data Bend { length: Microns, turn: Microradians = 0, roll: Microradians = 0 }

// An arc's radius is its length divided by its turn. This says that it's no less than the glass's
// tightest, without dividing by zero.
pub spec fn is_gentle(bend: Bend, glass: Glass) -> Bool {
  bend.length * 1000 >= bend.turn.abs() * glass.tightest_radius
}

pub type Run {
  pub readonly glass: Glass,
  pub readonly bends: List<Bend> = [],
  pub readonly length: Microns = 0,
}
  claim every bend in @bends { is_gentle(bend, @glass) }
  claim @length == @bends.sum(bend => bend.length)

pub fn Run.new(glass: Glass) -> Run { Run { glass } }

// Goes on for `length`, and turns by as much of `radians` as the glass can take in that distance.
// An angle that isn't a number gives the hardest turn, so the caller has to measure where that led.
pub fn Run.steer(edit self, length: Microns, radians: F64) {
  most = (length.checked_mul(1000) else too_much_glass()) / @glass.tightest_radius
  @add(Bend { length, turn: (radians * 1e6).round().to_int_clamped(-most, most) })
}

// Turns in as little length as the glass can.
pub fn Run.curl(edit self, turn: Turn) { @add(Bend { length: curl_length(@glass, turn), turn }) }

pub fn curl_length(glass: Glass, turn: Turn) -> Microns {
  (turn.abs() * glass.tightest_radius).ceil_div(1000)
}

pub fn Run.go_straight(edit self, length: Microns) { @add(Bend { length }) }

pub fn Run.roll(edit self, roll: Microradians) { @add(Bend { length: 0, roll }) }

fn Run.add(edit self, bend: Bend) {
  proved require is_gentle(bend, @glass)

  @bends.push(bend)
  @length = joined(@length, bend.length)
}

pub fn joined(length: Microns, more: Microns) -> Microns {
  Microns.of(length + more) else too_much_glass()
}

// The sums of lengths have room for millions of kilometers, and the wall takes 50 m.
pub fn too_much_glass() -> never { panic("there's too much glass to add up") }

pub fn Run.part(self, from: Size, to: Size) -> Run {
  require from <= to <= @bends.size

  bends: List<Bend> = @bends[from..to]
  Run { glass: @glass, bends, length: bends.sum(bend => bend.length) }
}

// A run that has no rolls stays in one plane.
pub spec fn Run.is_flat(self) -> Bool {
  every bend in @bends { bend.roll == 0 }
}

// Whether it has the other's bends from last to first, each turning the other way.
pub spec fn Run.is_reverse_of(self, other: Run) -> Bool {
  @glass == other.glass
    and @length == other.length
    and @bends.size == other.bends.size
    and every i, bend in @bends {
      twin = other.bends[@bends.size - 1 - i]
      bend.length == twin.length and bend.turn == -twin.turn and bend.roll == 0 and twin.roll == 0
    }
}

// The same shape from its other end.
pub fn Run.reversed(self) -> Run {
  proved require @is_flat()
  claim result.is_reverse_of(self)

  bends = @bends.reversed().map(bend => Bend { length: bend.length, turn: -bend.turn })
  Run { glass: @glass, bends, length: @length }
}

// This is none if it's negative, too large or not a number.
pub fn microns(millimeters: F64) -> Microns? {
  Microns.of(try (millimeters * 1000.0).round().to_int())
}

pub fn millimeters(length: Microns) -> F64 { F64(length) / 1000.0 }

// This is none if it's more than a full turn, or not a number.
pub fn microradians(radians: F64) -> Microradians? {
  claim if result is some(angle) { -full_turn <= angle <= full_turn }

  (radians * 1e6).round().to_int(low: -full_turn, high: full_turn)
}

pub fn radians(angle: Microradians) -> F64 { F64(angle) / 1e6 }
