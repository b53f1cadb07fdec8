import json { Json }
import ./backwork { electrode_length }
import ./glass { Glass }
import ./run { Microns }

pub const shortest_limit = 600
pub const longest_limit = 4000

// The longest that a tube may be from one electrode to the other, in millimeters.
pub type LengthLimit = Int where shortest_limit <= it <= longest_limit

pub data Limits { glass: Glass = :standard, length: LengthLimit = 2400 }
pub Limits is Json

// How much glass a tube can have between its two electrodes.
pub fn Limits.room(self) -> Microns { @length * 1000 - 2 * electrode_length(@glass) }
