import ./lettering { write }

test "the first word goes in the middle, and the second goes below it" {
  first = find_room(Drawing {}, write("BAR"), :red)
  expect (first.area().middle() - vec2(800.0, 450.0)).length() < 0.2
  second = find_room(Drawing { shapes: [first] }, write("BAR"), :blue)
  expect second.area().low.y > first.area().high.y
  expect second.area().middle().x.is_near(800.0, 0.2)
}

test "a long line of words is made small enough to fit" {
  expect find_room(Drawing {}, write("WWWWWWWWWWWWWWWW"), :red)
    .area()
    .extent().x
    .is_near(1480.0, 0.2)
}

test "on a full wall, it goes over the middle" {
  bars = List.filled_by(9, i => Shape {
    color: :red,
    lines: [[vec2(30.0, 50.0 + 100.0 * F64(i)), vec2(1570.0, 50.0 + 100.0 * F64(i))]],
  })

  expect (
    find_room(Drawing { shapes: bars }, write("A"), :red).area().middle() - vec2(800.0, 450.0)
  ).length() < 0.2
}
