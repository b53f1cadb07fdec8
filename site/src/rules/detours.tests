import vectors { vec3 }
import ./crowd { Obstacle }

// Both elbows are four layers forward, so a plain link would be clear, and 20 mm before the stroke.
test "a link between strokes that stand forward drops behind the lit glass that it crosses" {
  forward = vec3(0.0, 0.0, -56.0)
  gap = Gap {
    end: Pose.on_face(vec2(300.0, 450.0), 0.0).moved(forward),
    start: Pose.on_face(vec2(700.0, 450.0), 0.0).moved(forward),
    glass: :standard,
  }

  strand = Strand([vec3(500.0, 50.0, 0.0), vec3(500.0, 850.0, 0.0)], :standard)
  lit = Frozen.of(Obstacle { role: :face, strand: Frozen.of(strand) })
  var careless = Crowd([lit], :standard, 1e6)
  var careful = Crowd([lit], :standard, 1e6, minds_covers: true)
  expect gap.clear_link(true, edit careless)?.0 == Detour {}
  expect gap.clear_link(true, edit careful)?.0 == Detour { drop: 3 }
}
