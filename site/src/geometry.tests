test "angles go clockwise from the top" {
  expect point(10.0, 0.0) == Point { x: 0.0, y: -10.0 }
  expect point(10.0, 0.25) == Point { x: 10.0, y: 0.0 }
}

test "a slice can be the whole tier" {
  expect wedge(10.0, 0.0, 1.0) == "M0 0 L0 -10 A10 10 0 0 1 0 10 A10 10 0 0 1 0 -10 Z"
}

test "names on the lower half are turned the right way up" {
  expect reading_degrees(0.125) == 45.0 and reading_degrees(0.5) == 0.0
  expect reading_degrees(1.375) == -45.0
}

test "a name shrinks to its initial, and then goes" {
  expect fitted_name("Émile", 16.0, 200.0, 0.25) == "Émile"
  expect fitted_name("Émile", 16.0, 200.0, 0.03) == "É"
  expect fitted_name("Émile", 16.0, 50.0, 0.03) == ""
}
