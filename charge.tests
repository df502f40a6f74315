import ./money { Amount }

const five = Rate { percent: 5, floor: 3 }

test "a deduction comes off in full while there's room above the floor" {
  expect charge(1000, five, 0) == Charge { gross: 50, deduction: 0, royalty: 50 }
  expect charge(1000, five, 12.50) == Charge { gross: 50, deduction: 12.50, royalty: 37.50 }
  expect charge(1000, five, 20) == Charge { gross: 50, deduction: 20, royalty: 30 }
}

test "a deduction stops at the floor" {
  expect charge(1000, five, each(20.01, 5000)) == Charge { gross: 50, deduction: 20, royalty: 30 }
  expect charge(0, five, 10) == Charge { gross: 0, deduction: 0, royalty: 0 }
}

test "the floor is rounded up, so that rounding can't break it" {
  expect charge(100.01, five, 99).royalty == 3.01
}

test "a floor that equals the rate allows no deduction, and adds nothing" {
  expect charge(100.01, Rate { percent: 5, floor: 5 }, 99)
    == Charge { gross: 5, deduction: 0, royalty: 5 }
}

test "the deductible share is rounded down" { expect deductible(0.99, 50) == 0.49 }

test "the largest amount doesn't overflow" {
  largest = Amount.units(Int.max_value())
  expect charge(largest, Rate { percent: 100, floor: 0 }, 0).royalty == largest
}
