test "access begins at the level itself, and ends at the second low reading in a row" {
  expect not is_threatened([], 2.00)
  expect not is_threatened([1.99], 2.00)
  expect is_threatened([2.00], 2.00)
  expect is_threatened([2.00, 1.99], 2.00)
  expect not is_threatened([2.00, 1.99, 1.99], 2.00)
  expect is_threatened([2.00, 1.50, 2.00, 1.50], 2.00)
}

// The model follows the readings one at a time, as a warden with a notebook would.
test "whether a home is threatened agrees with a warden who counts the low readings" (
  are_high: List<Bool>,
) {
  var levels = List<Level>(), is_open = false, lows_in_a_row = 0
  for is_high in are_high {
    levels.push(if is_high { 2.00 } else { 1.99 })
    lows_in_a_row = if is_high { 0 } else { lows_in_a_row + 1 }
    if is_high { is_open = true }
    if lows_in_a_row == 2 { is_open = false }
    expect is_threatened(levels, 2.00) == is_open
  }
}
