import json { Json }

// The sizes of glass that a sign can be bent from. Both columns are in millimeters, and the radius
// is measured to the middle of the tube.
pub table Glass | diameter: Int | tightest_radius: Int {
  fine          | 8             | 12
  slim          | 10            | 15
  standard      | 12            | 18
  heavy         | 15            | 25
}

pub Glass is Json

pub fn Glass.radius(self) -> F64 { F64(@tightest_radius) }
