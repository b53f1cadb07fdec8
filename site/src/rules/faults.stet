// Where a piece has clashes, or where it has covers. The search prices the two alike.
import ./ease { most_setback }

// One spot that has a fault is worse than any way of mending it.
pub const fault_price = 200.0

// A leg counts once, or a shorter one would seem better though it mended nothing.
const leg_price = 4.0 * fault_price

// `spots` counts those between the legs. One is near an end if that could stop short of it.
pub type Faults {
  spots: Size,
  is_near_start: Bool,
  is_near_end: Bool,
  pub in_start_leg: Bool,
  pub in_end_leg: Bool,
}

// `found` has the index of each spot of a strand that has a fault. The spots before `from` are the
// first leg, and the last leg starts at `to`.
pub fn Faults.new(found: [Size], from: Int, to: Int) -> Faults {
  Faults {
    spots: found.count(i => from <= i < to),
    is_near_start: found.any(i => i - most_setback < from),
    is_near_end: found.any(i => i + most_setback >= to),
    in_start_leg: found.any(i => i < from),
    in_end_leg: found.any(i => i >= to),
  }
}

pub fn Faults.is_empty(self) -> Bool { @spots == 0 and not @in_start_leg and not @in_end_leg }

pub fn Faults.blocks_start(self) -> Bool { @in_start_leg or @is_near_start }

pub fn Faults.blocks_end(self) -> Bool { @in_end_leg or @is_near_end }

pub fn Faults.price(self) -> F64 {
  fault_price * F64(@spots) + leg_price * F64([@in_start_leg, @in_end_leg].count(it => it))
}
