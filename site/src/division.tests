test "three guests on eight steps make the tresillo" {
  tresillo = divide(8, 3, 0)
  expect tresillo.pattern() == "x..x..x."
  expect tresillo.slices == [3, 3, 2]
}

test "cuts wrap past the top of the tier" { expect divide(8, 3, 6).cuts == [6, 1, 4] }

test "a tier may have no guests, one, or one for every step" {
  expect divide(4, 0, 0).pattern() == "...."
  expect divide(4, 1, 2).slices == [4]
  expect divide(4, 4, 1).pattern() == "xxxx"
}

// Slices of 3, 3, 2, 2 differ by only one step too, but 3, 2, 3, 2 is more even.
test "any two runs of the same number of slices differ by at most one step" {
  for steps in min_steps..=max_steps {
    for guests in 1..=steps {
      slices = divide(steps, guests, 0).slices
      twice = slices + slices
      for length in 1..=guests {
        runs = List.filled_by(guests, start => twice[start..start + length].sum())
        expect runs.all(mine => runs.all(yours => mine - yours <= 1))
      }
    }
  }
}
