import ./rules/helpers { bar }
import ./rules/limits { Limits }
import ./rules/sign { make_tubes }

// A meter's tube has room for a stroke of 833 mm, so these come to 1, 2 or 3 pieces.
table Length | millimeters: Int | pieces: Int {
  short      | 90               | 1
  long       | 900              | 2
  longer     | 1800             | 3
}

test "a cut stroke is counted once, however its pieces are turned and shared out" (
  bars: [(Length, Bool, u8); 5],
) {
  strokes = bars.map(((length, is_leftward, y)) => {
    bar(0, Int(y) * 3, if is_leftward { -length.millimeters } else { length.millimeters })
  })

  tubes = make_tubes(strokes, Limits { length: 1000 })
  cut = bars.map(it => it.0).filter(length => length.pieces > 1)
  expect count_cut_strokes(tubes) == cut.size
  expect parts_list(tubes).sum(part => part.strokes) == bars.size - cut.size
  expect parts_list(tubes).sum(part => part.cut_strokes) == cut.sum(length => length.pieces)
}
