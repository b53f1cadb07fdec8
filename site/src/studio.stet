// The sign that's being worked on.
import ./drawing/examples { Example }
import ./rules/limits { Limits }
import ./rules/sign { make_tubes }

pub var drawing = Example.bar.drawing()
pub var limits = Limits {}

// Easing is the slow part, so it has its own value, which doesn't follow the length limit.
pub live glass = @limits.glass
live strokes = @drawing.eased(@glass)
pub live tubes = make_tubes(@strokes, @limits)
