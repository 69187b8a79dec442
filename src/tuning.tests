const usual = Settings { target_us: 1000, floor: 2, ceiling: 10 }

test "a window under the target adds one, up to the ceiling" {
  expect usual.next_depth(5, 999) == 6
  expect usual.next_depth(10, 0) == 10
}

test "a window over the target cuts by the factor, rounding down, as far as the floor" {
  expect usual.next_depth(10, 1001) == 5
  expect usual.next_depth(7, 1001) == 3
  expect usual.next_depth(3, 1001) == 2
  expect Settings { ..usual, cut_factor: 0.999 }.next_depth(10, 1001) == 9
}

test "a cut never rounds down to zero" {
  expect Settings { ..usual, floor: 1, cut_factor: 0.001 }.next_depth(each(1, 2, 10), 1001) == 1
}

test "a window that's on the target, or empty, leaves the depth alone" {
  expect usual.next_depth(5, 1000) == 5
  expect usual.next_depth(5, none) == 5
}

test "a failure is a sample only if it's over the target" {
  expect usual.is_sample(1, succeeded: true)
  expect not usual.is_sample(1000, succeeded: false)
  expect usual.is_sample(1001, succeeded: false)
}
